{"progress":{"flat":0,"opposite":1,"spacing":1,"parallel":1},"recipe":{"trap":"parallel","crowding":"midday","seed":19},"is_trap_named":false,"attempt":
{"number":1,"recipe":{"trap":"parallel","crowding":"midday","seed":19},"answer":"nobody","others":[],"verdict":{"misread":"flat"}},"answered":1,"right":0,"logbook":[
{"number":1,"recipe":{"trap":"parallel","crowding":"midday","seed":19},"answer":"nobody","others":[],"verdict":{"misread":"flat"}}]}
