mode typing
mode keys
mode review over keys silent
command next-line
bind typing s1 enter review
bind review s2 enter typing
bind keys 4 run next-line
