47,46,48,136,146,147,128,46,49,49,49,49,47,46,49,46,49,49,136,147,146,147,128,46,49,48,47,46,48,46,46,46,46,49,47,49,46,47,49,49,47,48,47,47,49,48,46,49
46,134,142,145,147,146,144,126,47,48,46,48,49,47,48,48,49,49,136,146,147,146,144,142,126,46,49,47,49,49,47,48,48,46,49,46,47,49,48,49,46,49,46,48,49,47,47,47
142,145,146,147,146,147,146,128,46,47,47,49,48,48,49,48,46,49,107,141,146,147,146,147,144,142,126,47,47,49,46,49,48,47,49,49,48,49,48,46,48,49,46,47,47,47,46,48
147,146,147,146,147,146,133,104,46,46,46,46,49,46,48,47,48,46,47,107,141,146,147,146,147,146,128,48,48,46,47,47,48,47,48,48,49,48,49,49,46,46,48,49,48,49,47,48
112,141,146,133,112,112,104,46,48,47,49,46,47,46,49,47,46,47,49,49,136,147,146,147,146,147,128,47,49,47,46,49,48,49,46,113,48,47,47,46,48,46,46,48,48,47,49,48
47,107,112,104,46,46,47,49,47,46,49,47,48,46,47,49,47,49,46,49,107,141,147,146,147,133,104,48,49,46,48,49,48,134,142,143,142,126,46,47,47,48,47,48,49,47,48,46
49,48,49,47,46,46,46,47,47,47,47,48,48,48,48,48,48,46,48,47,49,107,141,147,133,104,47,46,48,46,134,142,142,145,146,147,146,128,49,46,49,47,47,48,46,49,46,47
46,48,48,48,46,49,48,46,46,48,46,46,46,49,46,46,47,47,49,47,46,49,107,112,104,47,47,47,46,49,136,146,147,146,147,146,147,131,102,49,48,48,49,48,46,47,48,46
46,46,48,48,49,49,48,49,46,46,48,49,46,48,47,49,48,48,47,47,48,47,47,48,46,48,46,49,46,48,136,147,146,147,146,147,146,128,47,49,48,46,48,47,48,49,48,47
48,46,46,47,47,46,47,49,46,48,46,46,46,46,48,48,49,49,47,46,48,46,47,47,47,47,48,48,46,48,136,146,147,146,147,146,133,104,234,242,242,242,226,47,47,47,46,48
47,47,48,49,47,46,47,48,46,49,49,48,49,49,46,234,242,242,242,242,242,242,242,242,226,49,48,47,48,49,107,112,141,147,146,147,128,46,236,246,246,246,228,49,46,46,48,47
47,47,48,48,49,49,47,46,47,49,46,47,48,49,47,236,246,246,246,246,246,246,246,246,228,47,48,49,49,47,49,48,136,146,147,146,128,48,236,246,246,246,228,47,46,46,48,47
47,48,48,48,48,47,49,46,46,49,47,47,48,49,47,236,246,246,246,246,246,246,246,246,228,46,49,49,48,49,47,46,107,112,112,112,104,46,236,246,246,246,228,48,46,48,46,47
46,49,47,49,49,49,47,48,49,47,49,47,46,49,49,207,212,212,212,212,212,212,212,212,204,46,48,48,47,49,46,47,47,49,46,46,47,48,207,212,212,212,204,47,47,48,47,47
48,48,48,49,47,48,49,49,46,47,49,47,48,46,46,46,46,48,47,46,48,48,49,48,48,46,46,49,49,48,48,49,48,49,46,49,49,47,46,48,47,49,49,48,47,49,47,48
46,49,49,49,48,46,49,47,48,46,49,47,49,48,47,46,46,48,48,49,48,47,49,48,49,47,49,46,48,46,49,46,48,46,49,46,47,47,46,49,48,48,47,47,47,48,48,46
46,48,49,46,47,48,48,48,47,49,49,47,49,48,48,47,48,47,46,49,48,49,47,48,47,46,47,49,47,48,49,47,47,47,49,48,48,49,47,46,47,48,46,46,47,49,48,49
46,47,46,46,46,47,46,49,49,48,48,46,47,46,47,49,47,49,49,49,47,47,47,48,49,49,47,49,48,48,49,46,47,46,46,46,46,49,48,49,48,47,49,47,47,46,46,49
47,46,49,48,47,46,49,48,46,46,46,47,46,48,46,49,46,47,46,49,47,48,47,134,142,126,49,49,48,48,48,47,47,46,47,48,49,46,48,49,47,49,46,48,46,48,47,46
47,46,47,49,46,46,46,49,48,46,48,46,47,46,49,47,49,49,46,48,46,48,48,136,147,128,46,48,46,49,46,48,48,47,48,49,46,48,46,49,47,47,48,48,49,49,46,47
49,46,48,47,47,48,49,48,46,49,48,47,46,46,48,48,49,48,48,48,48,134,142,145,146,128,48,46,46,47,48,48,48,46,49,48,49,49,48,49,46,46,47,46,49,48,47,48
48,48,49,48,49,48,47,46,47,48,47,47,46,47,49,46,46,48,46,47,134,145,147,146,147,128,48,46,46,46,47,47,49,46,48,49,48,47,47,49,47,49,49,48,47,49,46,48
49,47,46,49,49,46,49,49,46,48,49,46,47,48,46,46,48,48,48,49,136,147,146,147,146,131,102,49,48,49,48,47,49,47,47,48,46,49,46,48,49,49,48,46,46,46,46,49
48,49,48,48,49,48,49,49,46,49,48,47,49,47,46,47,48,34,48,47,136,146,147,146,147,128,48,49,48,48,49,48,49,48,49,47,49,49,49,46,46,47,47,47,47,46,46,48
