bank,rated_wh
B01,9600
B02,9600
B03,9600
B04,9600
B05,9600
B06,9600
B07,9600
B08,4800
