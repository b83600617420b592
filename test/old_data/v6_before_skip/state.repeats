!ฑ]๔ฦั{ศึu)•+“JQw!XFฯ๔r๐โ\จXþ๓E