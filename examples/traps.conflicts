The file has 9 conflicts.
Conflict 1. The tables mode has no way back to typing mode. To enter tables mode, press dots 7 8.
Conflict 2. Binding 1, in typing mode, for entering tables mode, takes over ordinary typing. It takes 1 chord in typing mode. These keys leave you in tables mode, which has no way back to typing mode. In typing mode, pressing dots 7 8 will enter tables mode.
Conflict 3. Binding 2, in typing mode, for entering tables mode, takes over ordinary typing. It takes 1 chord in typing mode. These keys leave you in an unfinished sequence, which has no way back to typing mode. In typing mode, pressing dot 7 will start a sequence.
Conflict 4. Binding 3, in typing mode, for entering tables mode, takes over ordinary typing. It takes 1 chord in typing mode. In typing mode, pressing dot 8 will start a sequence.
Conflict 5. Binding 6, in keys mode, for next line, takes over ordinary typing. It takes 1 chord in editor mode and math mode. In editor mode, pressing dot 4 will run next line.
Conflict 6. Binding 13, in editor mode, for entering typing mode, takes over ordinary typing. It takes 1 chord in editor mode. In editor mode, pressing dots 4 7 will enter typing mode.
Conflict 7. The math mode is unreachable.
Conflict 8. Binding 8, in typing mode, for copy, is hidden, and never fires. Binding 7 wins because it comes first. These keys leave you in tables mode, which has no way back to typing mode. In typing mode, pressing space with dots 1 4 will enter tables mode.
Conflict 9. Binding 12, in tables mode, for copy, is hidden, and never fires. Binding 11 wins because it comes first. In tables mode, pressing dot 4 will run next row.
The file has 1 overlap, which you may have meant.
Overlap 1. Binding 9, in keys mode, for copy, is overridden in editor mode. Binding 10 wins because its mode lies above. These keys leave you in tables mode, which has no way back to typing mode. In editor mode, pressing space with dot 2 will enter tables mode.
