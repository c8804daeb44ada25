The file has 8 conflicts.
Conflict 1. The tables mode has no way back to typing mode. To enter tables mode, press space with dots 1 2 3 5 to enter review mode, then dots 2 3 4 5.
Conflict 2. Binding 5, in typing mode, for undo, takes over ordinary typing. It takes 1 chord in typing mode. In typing mode, pressing dots 7 8 will run undo.
Conflict 3. The command say date is hidden. Other bindings take all of its keys.
Conflict 4. The command next cell is trapped in tables mode, which has no way back. To run next cell, press space with dots 1 2 3 5 to enter review mode, then dots 2 3 4 5 to enter tables mode, then dot 5.
Conflict 5. The command insert fraction is unreachable. It is only bound in math mode, which you cannot enter.
Conflict 6. The command quit is unreachable. It has no binding.
Conflict 7. The math mode is unreachable.
Conflict 8. Binding 2, in typing mode, for say date, is hidden, and never fires. Binding 1 wins because it comes first. In typing mode, pressing space with dots 2 3 4 5 7 will run say time.
The file has 2 overlaps, which you may have meant.
Overlap 1. Binding 3, in typing mode, for say battery, is overridden in review mode. Binding 9 wins because its mode lies above. In review mode, pressing space with dots 1 2 will enter typing mode.
Overlap 2. Binding 8, in review mode, for next paragraph, loses some of its keys in review mode. Binding 7 wins because it comes first. In review mode, pressing dot 4 will run next line.
