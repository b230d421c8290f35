part,supplier,price
Sedan,,20000.00
engine,,5000.00
body,Press Works,6000.00
gearbox,Aichi Gear,3000.00
seat,Comfy,300.00
controller,Fab,400.00
block,Foundry,2500.00
pump,Flow,120.00
turbo,Wirbel,800.00
