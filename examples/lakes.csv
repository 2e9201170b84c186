46,46,46,46,46,136,146,146,146,128,46,46,46,46,46,46,46,46,46,46,46,46,46,46,46,46,46,46,46,46,46,46,46,46,46,136,146,146,146,146,146,128,46,46,46,46,46,46
46,46,46,46,46,136,146,146,146,128,46,46,46,46,46,46,46,46,46,46,46,46,46,46,46,147,142,126,46,46,46,46,46,46,46,107,141,146,146,146,133,104,46,46,46,46,46,46
46,46,46,46,46,136,146,146,133,104,46,46,46,46,46,46,46,46,46,46,46,46,46,46,134,145,146,144,126,46,46,46,46,46,46,46,136,146,146,146,128,46,46,46,46,46,46,46
46,46,46,46,46,136,146,133,104,46,46,46,46,46,46,46,46,46,46,134,142,126,46,46,136,146,146,146,128,46,46,46,46,46,46,134,145,146,146,133,104,46,46,46,46,46,46,46
46,46,46,46,46,107,112,104,46,46,46,46,46,46,46,46,46,46,105,111,112,110,108,108,111,112,112,125,104,46,46,46,46,46,46,136,146,146,146,128,46,46,46,46,46,46,46,46
46,46,46,46,46,46,46,46,46,46,46,46,46,46,46,46,46,234,242,242,242,242,242,242,242,242,226,101,46,46,46,46,46,46,134,145,146,146,146,131,102,46,46,46,46,46,46,46
46,46,46,46,46,46,46,46,46,46,46,46,46,46,46,46,46,207,212,212,212,212,212,212,212,212,204,46,46,46,46,46,46,46,136,146,146,146,146,128,46,46,46,46,46,46,46,46
46,46,46,46,46,46,46,46,46,46,46,46,46,46,46,46,46,105,137,142,142,142,129,102,46,46,46,46,46,46,46,46,46,46,136,146,146,146,146,144,126,46,46,46,46,46,46,46
46,46,46,46,46,46,46,46,46,46,46,46,46,46,46,46,46,46,107,141,146,133,104,46,46,46,46,46,46,46,46,46,46,46,136,146,146,146,146,146,128,46,46,46,46,46,46,46
46,46,46,46,46,46,46,46,46,46,46,46,46,46,46,46,46,46,46,107,112,104,46,46,46,46,46,46,46,46,46,46,46,46,107,141,146,146,146,133,104,46,46,46,46,46,46,46
46,46,46,46,46,46,46,46,46,46,46,46,46,46,46,46,46,46,46,46,46,46,46,46,46,46,46,46,46,46,46,46,46,46,46,107,141,146,133,104,46,46,46,46,46,46,46,46
46,46,46,46,46,46,46,46,46,46,46,46,46,46,46,46,46,46,46,46,46,46,46,46,46,46,46,46,46,46,46,46,46,46,46,46,107,112,104,46,46,46,46,46,46,46,46,46
46,46,46,46,46,46,46,46,46,46,46,46,46,46,46,46,46,46,46,46,46,46,46,46,46,46,46,46,46,46,46,46,46,46,46,46,46,46,46,46,46,46,46,46,46,46,46,46
46,46,46,46,46,46,46,46,46,46,46,46,46,46,46,46,46,46,46,46,46,46,46,46,46,134,142,142,142,126,46,46,46,46,46,46,46,46,46,46,46,46,46,134,142,126,46,46
46,46,46,46,46,46,46,46,46,46,46,46,46,46,46,46,46,46,46,46,46,46,46,46,134,145,146,146,146,144,126,46,46,46,46,46,46,46,46,46,46,46,46,136,146,128,46,46
46,46,46,46,46,46,46,46,46,46,46,46,46,46,46,46,46,46,46,46,46,46,46,46,136,146,146,146,146,146,128,46,46,46,46,46,46,46,46,46,46,134,142,145,146,128,46,46
46,46,46,46,46,46,46,46,46,46,46,46,46,46,46,46,46,46,46,46,46,46,46,46,107,141,146,146,146,146,128,46,46,46,46,46,46,46,46,48,46,136,146,146,146,128,46,46
46,46,46,46,46,46,46,46,46,46,46,46,46,46,46,46,46,46,46,46,46,46,46,46,46,136,146,146,146,146,128,46,46,46,46,46,46,46,46,46,105,140,146,146,146,131,102,46
46,46,46,46,46,46,46,46,46,46,46,46,46,46,46,46,46,46,46,46,46,46,46,46,46,107,141,146,146,146,131,102,46,46,46,46,46,46,46,46,46,136,146,146,146,128,46,46
46,46,46,46,46,46,46,46,46,46,46,46,46,46,46,46,46,46,46,46,46,46,46,46,46,46,136,146,146,146,128,47,46,46,46,46,46,46,46,46,46,107,141,146,133,104,46,46
46,46,46,46,46,46,46,46,46,46,46,46,46,46,46,46,46,46,46,46,46,46,46,46,46,46,107,112,125,112,104,46,46,46,46,46,46,46,46,46,46,200,107,112,104,46,46,46
46,46,46,46,46,46,46,46,46,46,46,46,46,46,46,46,46,46,46,46,46,46,46,46,46,46,46,46,101,46,46,46,46,46,46,46,46,46,46,46,46,46,46,46,46,46,46,46
46,46,46,46,46,46,46,46,46,46,46,46,46,46,46,46,46,46,46,46,46,46,46,46,46,46,46,46,46,46,46,46,46,46,46,46,46,46,46,46,46,46,46,46,46,46,46,46
46,46,46,46,46,46,46,46,46,46,46,46,46,46,46,46,46,46,46,46,46,46,46,46,46,46,46,46,46,46,46,46,46,46,46,46,46,46,46,46,46,46,46,46,46,46,46,46
