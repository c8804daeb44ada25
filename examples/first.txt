mode typing
mode review silent
mode tables silent
command backspace
command next-line
bind typing 7 run backspace
bind typing s1235 enter review
bind review 4 run next-line
bind review s1356 enter typing
bind review 2345 enter tables
