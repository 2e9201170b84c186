random 46,47,48,49
repeat 2x2 146,147,147,146
