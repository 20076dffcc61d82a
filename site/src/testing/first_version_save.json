{"month":13,
"dogs":[
{"name":"Marigold","genes":{"legs":{"start":4,"stop":12},"back":{"start":2,"stop":5},"ears":{"start":3,"stop":5},"muzzle":{"start":0,"stop":5}},"looks":{"coat":"honey","marking":"socks"},"born":-24,"history":[{"legs":4,"back":20,"ears":5,"muzzle":3},{"legs":4,"back":20,"ears":5,"muzzle":6},{"legs":4,"back":20,"ears":5,"muzzle":9},{"legs":4,"back":28,"ears":5,"muzzle":12},{"legs":4,"back":36,"ears":9,"muzzle":15},{"legs":10,"back":44,"ears":13,"muzzle":18},{"legs":16,"back":44,"ears":13,"muzzle":18},{"legs":22,"back":44,"ears":13,"muzzle":18},{"legs":28,"back":44,"ears":13,"muzzle":18},{"legs":34,"back":44,"ears":13,"muzzle":18},{"legs":40,"back":44,"ears":13,"muzzle":18},{"legs":46,"back":44,"ears":13,"muzzle":18},{"legs":52,"back":44,"ears":13,"muzzle":18}],"measured_at":12,"care":{"diet":"regular","bed":74,"ramp":45},"home":{"household":{"who":{"newcomer":0},"hurdles":[{"fixture":"low_door","cm":82},{"fixture":"stairs","cm":49},{"fixture":"jar","cm":14}],"arrived":1},"since":1}},
{"name":"Bolster","genes":{"legs":{"start":3,"stop":5},"back":{"start":4,"stop":12},"ears":{"start":0,"stop":5},"muzzle":{"start":3,"stop":6}},"looks":{"coat":"russet","marking":"saddle"},"born":-24,"history":[{"legs":4,"back":20,"ears":5,"muzzle":3},{"legs":4,"back":20,"ears":9,"muzzle":3},{"legs":4,"back":20,"ears":13,"muzzle":3},{"legs":4,"back":20,"ears":17,"muzzle":3},{"legs":10,"back":20,"ears":21,"muzzle":6},{"legs":16,"back":28,"ears":25,"muzzle":9},{"legs":16,"back":36,"ears":25,"muzzle":12},{"legs":16,"back":44,"ears":25,"muzzle":12},{"legs":16,"back":52,"ears":25,"muzzle":12},{"legs":16,"back":60,"ears":25,"muzzle":12},{"legs":16,"back":68,"ears":25,"muzzle":12},{"legs":16,"back":76,"ears":25,"muzzle":12},{"legs":16,"back":84,"ears":25,"muzzle":12}],"measured_at":12,"care":{"diet":"regular","bed":114,"ramp":79},"home":{"household":{"who":{"resident":"bargee"},"hurdles":[{"fixture":"gap","cm":76},{"fixture":"low_door","cm":48},{"fixture":"bowl","cm":8}],"arrived":0},"since":0}},
{"name":"Duchess","genes":{"legs":{"start":0,"stop":5},"back":{"start":3,"stop":7},"ears":{"start":4,"stop":12},"muzzle":{"start":4,"stop":5}},"looks":{"coat":"snow","marking":"spots"},"born":-24,"history":[{"legs":4,"back":20,"ears":5,"muzzle":3},{"legs":10,"back":20,"ears":5,"muzzle":3},{"legs":16,"back":20,"ears":5,"muzzle":3},{"legs":22,"back":20,"ears":5,"muzzle":3},{"legs":28,"back":28,"ears":5,"muzzle":3},{"legs":34,"back":36,"ears":9,"muzzle":6},{"legs":34,"back":44,"ears":13,"muzzle":6},{"legs":34,"back":52,"ears":17,"muzzle":6},{"legs":34,"back":52,"ears":21,"muzzle":6},{"legs":34,"back":52,"ears":25,"muzzle":6},{"legs":34,"back":52,"ears":29,"muzzle":6},{"legs":34,"back":52,"ears":33,"muzzle":6},{"legs":34,"back":52,"ears":37,"muzzle":6}],"measured_at":12,"care":{"diet":"regular","bed":82,"ramp":54}},
{"name":"Spindle","genes":{"legs":{"start":3,"stop":7},"back":{"start":0,"stop":5},"ears":{"start":4,"stop":7},"muzzle":{"start":4,"stop":12}},"looks":{"coat":"slate","marking":"plain"},"born":-24,"history":[{"legs":4,"back":20,"ears":5,"muzzle":3},{"legs":4,"back":28,"ears":5,"muzzle":3},{"legs":4,"back":36,"ears":5,"muzzle":3},{"legs":4,"back":44,"ears":5,"muzzle":3},{"legs":10,"back":52,"ears":5,"muzzle":3},{"legs":16,"back":60,"ears":9,"muzzle":6},{"legs":22,"back":60,"ears":13,"muzzle":9},{"legs":28,"back":60,"ears":17,"muzzle":12},{"legs":28,"back":60,"ears":17,"muzzle":15},{"legs":28,"back":60,"ears":17,"muzzle":18},{"legs":28,"back":60,"ears":17,"muzzle":21},{"legs":28,"back":60,"ears":17,"muzzle":24},{"legs":28,"back":60,"ears":17,"muzzle":27}],"measured_at":12,"care":{"diet":"regular","bed":90,"ramp":61}},
{"name":"Pip","parents":{"first":0,"second":2,"chosen":[]},"genes":{"legs":{"start":0,"stop":12},"back":{"start":2,"stop":5},"ears":{"start":3,"stop":5},"muzzle":{"start":0,"stop":5}},"looks":{"coat":"ginger","marking":"spots"},"born":0,"history":[{"legs":4,"back":20,"ears":5,"muzzle":3},{"legs":10,"back":20,"ears":5,"muzzle":6},{"legs":16,"back":20,"ears":5,"muzzle":9},{"legs":22,"back":28,"ears":5,"muzzle":12},{"legs":28,"back":36,"ears":9,"muzzle":15},{"legs":33,"back":42,"ears":12,"muzzle":17},{"legs":38,"back":42,"ears":12,"muzzle":17},{"legs":43,"back":42,"ears":12,"muzzle":17},{"legs":48,"back":42,"ears":12,"muzzle":17},{"legs":53,"back":42,"ears":12,"muzzle":17},{"legs":59,"back":42,"ears":12,"muzzle":17},{"legs":65,"back":42,"ears":12,"muzzle":17},{"legs":71,"back":42,"ears":12,"muzzle":17}],"measured_at":9,"care":{"diet":"regular","bed":72,"ramp":45}},
{"name":"Button","parents":{"first":0,"second":2,"chosen":[]},"genes":{"legs":{"start":4,"stop":5},"back":{"start":3,"stop":5},"ears":{"start":4,"stop":12},"muzzle":{"start":4,"stop":5}},"looks":{"coat":"cream","marking":"saddle"},"born":0,"history":[{"legs":4,"back":20,"ears":5,"muzzle":3},{"legs":4,"back":20,"ears":5,"muzzle":3},{"legs":4,"back":20,"ears":5,"muzzle":3},{"legs":4,"back":20,"ears":5,"muzzle":3},{"legs":4,"back":28,"ears":5,"muzzle":3},{"legs":10,"back":36,"ears":9,"muzzle":6},{"legs":10,"back":36,"ears":12,"muzzle":6},{"legs":10,"back":36,"ears":15,"muzzle":6},{"legs":10,"back":36,"ears":18,"muzzle":6},{"legs":10,"back":36,"ears":21,"muzzle":6},{"legs":10,"back":36,"ears":24,"muzzle":6},{"legs":10,"back":36,"ears":27,"muzzle":6},{"legs":10,"back":36,"ears":30,"muzzle":6}],"measured_at":0,"care":{"diet":"regular","bed":35,"ramp":53}},
{"name":"Trestle","parents":{"first":1,"second":3,"chosen":[{"part":"back","edge":"start"}]},"genes":{"legs":{"start":3,"stop":5},"back":{"start":0,"stop":5},"ears":{"start":4,"stop":7},"muzzle":{"start":4,"stop":6}},"looks":{"coat":"russet","marking":"plain"},"born":9,"history":[{"legs":4,"back":20,"ears":5,"muzzle":3},{"legs":4,"back":28,"ears":5,"muzzle":3},{"legs":4,"back":36,"ears":5,"muzzle":3},{"legs":4,"back":42,"ears":5,"muzzle":3},{"legs":9,"back":48,"ears":5,"muzzle":3}],"measured_at":0,"care":{"diet":"regular","bed":35,"ramp":53}},
{"name":"Mop","parents":{"first":1,"second":3,"chosen":[{"part":"back","edge":"start"}]},"genes":{"legs":{"start":3,"stop":7},"back":{"start":0,"stop":5},"ears":{"start":0,"stop":7},"muzzle":{"start":3,"stop":6}},"looks":{"coat":"russet","marking":"plain"},"born":9,"history":[{"legs":4,"back":20,"ears":5,"muzzle":3},{"legs":4,"back":28,"ears":9,"muzzle":3},{"legs":4,"back":36,"ears":13,"muzzle":3},{"legs":4,"back":42,"ears":16,"muzzle":3},{"legs":9,"back":48,"ears":19,"muzzle":5}],"measured_at":0,"care":{"diet":"regular","bed":35,"ramp":53}}],
"waiting":[
{"who":{"resident":"walker"},"hurdles":[{"fixture":"low_door","cm":120},{"fixture":"stairs","cm":45},{"fixture":"hand","cm":94}],"arrived":0},
{"who":{"resident":"cat_owner"},"hurdles":[{"fixture":"stairs","cm":8},{"fixture":"cat_flap","cm":39},{"fixture":"dust","cm":4}],"arrived":0},
{"who":{"resident":"baker"},"hurdles":[{"fixture":"stairs","cm":15},{"fixture":"low_door","cm":70},{"fixture":"jar","cm":35}],"arrived":1},
{"who":{"resident":"porter"},"hurdles":[{"fixture":"stairs","cm":30},{"fixture":"lift","cm":56},{"fixture":"bell","cm":60}],"arrived":2},
{"who":{"newcomer":1},"hurdles":[{"fixture":"lift","cm":71},{"fixture":"gap","cm":49},{"fixture":"bowl","cm":18}],"arrived":2},
{"who":{"newcomer":2},"hurdles":[{"fixture":"cat_flap","cm":58},{"fixture":"stairs","cm":24},{"fixture":"jar","cm":25}],"arrived":3}],
"newcomers_so_far":3}
