parent,part,quantity
Sedan,body,1
Sedan,engine,1
Sedan,gearbox,1
Sedan,seat,4
Sedan,controller,2
engine,block,1
engine,pump,1
engine,turbo,1
engine,controller,1
