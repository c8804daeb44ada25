The keyboard starts in typing mode. Each sequence starts there too, unless it is a way back.
The file has 5 commands.
To run backspace, press dot 7.
To run next line, press space with dots 1 2 3 5 to enter review mode, then dot 4.
To run next word, press space with dots 1 2 3 5 to enter review mode, then dots 4 7.
The command next row is trapped in tables mode, which has no way back. To run next row, press space with dots 1 2 3 5 to enter review mode, then dots 2 3 4 5, then dot 1 to enter tables mode, then dot 4.
The command quit is unreachable. It has no binding.
The file has 4 modes.
The typing mode types text. You start there.
The keys mode types text. You cannot enter it.
The review mode lies over keys mode, and does not type text. To enter review mode, press space with dots 1 2 3 5. It has a way back. To enter typing mode, press space with dots 1 3 5 6.
The tables mode does not type text. It has no way back. To enter tables mode, press space with dots 1 2 3 5 to enter review mode, then dots 2 3 4 5, then dot 1.
