mode typing
mode review over typing silent
mode editor over typing
command backspace
command enter
command next-line
bind typing 7 run backspace
bind typing 8 run enter
bind typing s1235 enter review
bind typing s15 enter editor
bind typing s1356 enter typing
bind review 4 run next-line
