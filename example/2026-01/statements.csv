statement,supplier,part,country,from,to
PW-1,Press Works,body,US,2026-01-01,2026-12-31
AG-7,Aichi Gear,gearbox,JP,2026-01-01,2026-12-31
CO-3,Comfy,seat,MX,2025-02-15,2026-02-14
FO-2,Foundry,block,CA,2026-01-01,2026-12-31
FL-9,Flow,pump,MX,2026-01-01,2026-12-31
WI-4,Wirbel,turbo,DE,2026-01-01,2026-12-31
