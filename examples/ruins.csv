46,46,46,136,146,146,128,46,46,46,46,46,46,46,46,46,46,46,136,146,146,146,128,46,46,46,46,46,46,46,46,46,46,46,46,46,46,46,46,46,46,46,46,46,46,46,46,46
46,134,142,145,146,146,144,126,46,46,46,46,46,46,46,46,46,46,136,146,146,146,144,142,126,46,46,46,46,46,46,46,46,46,46,46,46,46,46,46,46,46,46,46,46,46,46,46
142,145,146,146,146,146,146,128,46,46,46,46,46,46,46,46,46,46,107,141,146,146,146,146,144,142,126,46,46,46,46,46,46,46,46,46,46,46,46,46,46,46,46,46,46,46,46,46
146,146,146,146,146,146,133,104,46,46,46,46,46,46,46,46,46,46,46,107,141,146,146,146,146,146,128,46,46,46,46,46,46,46,46,46,46,46,46,46,46,46,46,46,46,46,46,46
112,141,146,133,112,112,104,46,46,46,46,46,46,46,46,46,46,46,46,46,136,146,146,146,146,146,128,46,46,46,46,46,46,46,46,113,46,46,46,46,46,46,46,46,46,46,46,46
46,107,112,104,46,46,46,46,46,46,46,46,46,46,46,46,46,46,46,46,107,141,146,146,146,133,104,46,46,46,46,46,46,134,142,143,142,126,46,46,46,46,46,46,46,46,46,46
46,46,46,46,46,46,46,46,46,46,46,46,46,46,46,46,46,46,46,46,46,107,141,146,133,104,46,46,46,46,134,142,142,145,146,146,146,128,46,46,46,46,46,46,46,46,46,46
46,46,46,46,46,46,46,46,46,46,46,46,46,46,46,46,46,46,46,46,46,46,107,112,104,46,46,46,46,46,136,146,146,146,146,146,146,131,102,46,46,46,46,46,46,46,46,46
46,46,46,46,46,46,46,46,46,46,46,46,46,46,46,46,46,46,46,46,46,46,46,46,46,46,46,46,46,46,136,146,146,146,146,146,146,128,46,46,46,46,46,46,46,49,46,46
46,46,46,46,46,46,46,46,46,46,46,46,46,46,46,46,46,46,46,46,46,46,46,46,46,46,46,46,46,46,136,146,146,146,146,146,133,104,234,242,242,242,226,46,46,46,46,46
46,46,46,46,46,46,46,46,46,46,46,46,46,46,46,234,242,242,242,242,242,242,242,242,226,46,46,46,46,46,107,112,141,146,146,146,128,46,236,246,246,246,228,46,46,46,46,46
46,46,46,46,46,46,46,46,46,46,46,46,46,46,46,236,246,246,246,246,246,246,246,246,228,46,46,46,46,46,46,46,136,146,146,146,128,46,236,246,246,246,228,46,46,46,46,46
46,46,46,46,46,46,46,46,46,46,46,46,46,46,46,236,246,246,246,246,246,246,246,246,228,46,46,46,46,46,46,46,107,112,112,112,104,46,236,246,246,246,228,46,46,46,46,46
46,46,46,46,46,46,46,46,46,46,46,46,46,46,46,207,212,212,212,212,212,212,212,212,204,46,46,46,46,46,46,47,46,46,46,46,46,46,207,212,212,212,204,46,46,46,46,46
46,46,46,46,46,46,46,46,46,46,46,46,46,46,46,46,46,46,46,46,46,46,46,46,46,46,46,46,46,46,46,46,46,46,46,46,46,46,46,46,46,46,46,46,46,46,46,46
46,46,46,46,46,46,46,46,46,46,46,46,46,46,46,46,46,46,46,46,46,46,46,46,46,46,46,46,46,46,46,46,46,46,46,46,46,46,46,46,46,46,46,46,46,46,46,46
46,46,46,46,46,46,46,46,46,46,46,46,46,46,46,46,46,46,46,46,46,46,46,46,46,46,46,46,46,46,46,46,46,46,46,46,46,46,46,46,46,46,46,46,46,46,46,46
46,46,46,46,46,46,46,46,46,46,46,46,46,46,46,46,46,46,46,46,46,46,46,46,46,46,46,46,46,46,46,46,46,46,46,46,46,46,46,46,46,46,46,46,46,46,46,46
46,46,46,46,46,46,46,46,46,46,46,46,46,46,46,46,46,46,46,46,46,46,46,134,142,126,46,46,46,46,46,46,46,46,46,46,46,46,46,46,46,46,46,46,46,46,46,46
46,46,46,46,46,46,46,46,46,46,46,46,46,46,46,46,46,46,46,46,46,46,46,136,146,128,46,46,46,46,46,46,46,46,46,46,46,46,46,46,46,46,46,46,46,46,46,46
46,46,46,46,46,46,46,46,46,46,46,46,46,46,46,46,46,46,46,46,46,134,142,145,146,128,46,46,46,46,46,46,46,46,46,46,46,46,46,46,46,46,46,46,46,46,46,46
46,46,46,46,46,46,46,46,46,46,46,46,46,46,46,46,46,46,46,46,134,145,146,146,146,128,46,46,46,46,46,46,46,46,46,46,46,46,46,46,46,46,46,46,46,46,46,46
46,46,46,46,46,46,46,46,46,46,46,46,46,46,46,46,46,46,46,46,136,146,146,146,146,131,102,46,46,46,46,46,46,46,46,46,46,46,46,46,46,46,46,46,46,46,46,46
46,46,46,46,46,46,46,46,46,46,46,46,46,46,46,46,46,34,46,46,136,146,146,146,146,128,46,46,46,46,46,46,46,46,46,46,46,46,46,46,46,46,46,46,46,46,46,46
