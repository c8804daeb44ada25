mode typing
mode editor over typing
mode tables silent
command backspace
command delete-word
command undo
command copy
command outdent
bind typing 7 run backspace
bind typing 7 2456 run delete-word
bind typing 78 run undo
bind typing 8 14 run copy
bind typing 8 15 enter editor
bind editor 7 run outdent
bind editor s1356 enter typing
bind editor s2345 enter tables
