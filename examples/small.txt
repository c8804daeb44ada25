mode typing
mode keys
mode review over keys silent
mode tables silent
command backspace
command next-line
command next-word
command next-row
command quit
bind typing 78? run backspace
bind typing s1235 enter review
bind keys s1356 enter typing
bind keys 4 run next-line
bind keys 47? run next-word
bind review 2345 * enter tables
bind tables 4 run next-row
