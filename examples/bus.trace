# The request at cycle 2 is granted late, and the one at cycle 8 never is.
req    0*2 1 0*5 1 0*7
gnt    0*7 1 0*8
state  IDLE*3 WAIT*4 RUN IDLE WAIT*7
