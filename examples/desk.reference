The keyboard starts in typing mode. Each sequence starts there too, unless it is a way back.
The file has 10 commands.
To run say time, press space with dots 2 3 4 5.
The command say date is hidden. Other bindings take all of its keys.
To run say battery, press space with dots 1 2.
To run save file, press space with dots 1 3 4 6, then dots 2 3 4.
To run next line, press space with dots 1 2 3 5 to enter review mode, then dot 4.
To run next paragraph, press space with dots 1 2 3 5 to enter review mode, then dots 4 7.
The command next cell is trapped in tables mode, which has no way back. To run next cell, press space with dots 1 2 3 5 to enter review mode, then dots 2 3 4 5 to enter tables mode, then dot 5.
The command insert fraction is unreachable. It is only bound in math mode, which you cannot enter.
To run undo, press dots 7 8.
The command quit is unreachable. It has no binding.
The file has 4 modes.
The typing mode types text. You start there.
The review mode lies over typing mode, and does not type text. To enter review mode, press space with dots 1 2 3 5. It has a way back. To enter typing mode, press space with dots 1 2.
The tables mode does not type text. It has no way back. To enter tables mode, press space with dots 1 2 3 5 to enter review mode, then dots 2 3 4 5.
The math mode types text. You cannot enter it.
