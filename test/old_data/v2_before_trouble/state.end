
394417680 12119 120 3 2940
