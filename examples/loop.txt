# Bad routes send /maps round a ring. Only `a` knows another way, by a shorter prefix.
router a b c
link a b 10ms
link b c 10ms
link c a 10ms
route a /maps b
route b /maps c
route c /maps a

publisher atlas
link atlas a 1ms
advertise atlas /
item atlas /maps/paris The Seine runs through it

reader ann at a
reader cy at c

# At c, cy's request joins ann's, which is about to be refused as a loop.
ask ann /maps/paris
ask cy /maps/paris at 25ms
