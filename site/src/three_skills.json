{"progress":{"flat":4,"opposite":4,"spacing":4},"recipe":{"trap":"opposite","crowding":"crush","seed":8},"is_trap_named":false,"attempt":
{"number":11,"recipe":{"trap":"opposite","crowding":"crush","seed":8},"answer":{"held":[3,"mahim"]},"others":[],"verdict":"right"},"answered":11,"right":10,"logbook":[
{"number":11,"recipe":{"trap":"opposite","crowding":"crush","seed":8},"answer":{"held":[3,"mahim"]},"others":[],"verdict":"right"},
{"number":10,"recipe":{"trap":"spacing","crowding":"crush","seed":7},"answer":{"held":[4,"bandra"]},"others":[],"verdict":"right"},
{"number":9,"recipe":{"trap":"flat","crowding":"crush","seed":6},"answer":{"held":[4,"mahim"]},"others":[],"verdict":"right"},
{"number":8,"recipe":{"trap":"spacing","crowding":"evening","seed":5},"answer":{"held":[4,"mahim"]},"others":[],"verdict":"right"},
{"number":7,"recipe":{"trap":"opposite","crowding":"evening","seed":4},"answer":{"held":[1,"vile_parle"]},"others":[],"verdict":"right"},
{"number":6,"recipe":{"trap":"flat","crowding":"evening","seed":3},"answer":{"held":[4,"santacruz"]},"others":[],"verdict":"right"},
{"number":5,"recipe":{"trap":"opposite","crowding":"midday","seed":2},"answer":"nobody","others":[],"verdict":"right"},
{"number":4,"recipe":{"trap":"spacing","crowding":"midday","seed":1},"answer":{"held":[1,"bandra"]},"others":[],"verdict":"right"},
{"number":3,"recipe":{"trap":"flat","crowding":"midday","seed":0},"answer":{"held":[2,"santacruz"]},"others":[],"verdict":"right"},
{"number":2,"recipe":{"trap":"spacing","crowding":"dawn","seed":11},"answer":{"held":[2,"vile_parle"]},"others":[],"verdict":"right"},
{"number":1,"recipe":{"trap":"spacing","crowding":"midday","seed":20},"answer":{"held":[2,"andheri"]},"others":[],"verdict":{"misread":"spacing"}}]}
