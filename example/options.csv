option,part,from,country,price
pump abroad,pump,2026-03-01,CN,95.00
local gearbox,gearbox,2026-07-01,US,3300.00
dearer turbo,turbo,2026-04-01,,870.00
swap,pump,2026-03-01,CN,
swap,controller,2026-05-01,MX,
