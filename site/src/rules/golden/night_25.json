{"seed":7,"night_number":25,"night":{"day":464},"bookings":[4,4,4,4,null,4,4,4,4,null,4,4,4,4,null,4],"slots_passed":3,"pictures":[{"target":{"name":"Saffron Galaxy","number":"11","kind":"spiral","is_famous":true,"unlocked_by":0,"place":{"best_day":264,"declination":27},"faintness":300,"rarity":104,"features":["body","arms","dust_lanes","young_stars"],"seed":3424042174},"light":2715954,"minutes":840,"printed_light":2715954},{"target":{"name":"Clover Nebula","number":"18","kind":"nursery","is_famous":true,"unlocked_by":0,"place":{"best_day":223,"declination":22},"faintness":260,"rarity":102,"features":["body","pillars","young_stars","halo"],"seed":4218471990},"light":6691922,"minutes":1920,"printed_light":6691922},{"target":{"name":"Acorn Nebula","number":"25","kind":"planetary","is_famous":true,"unlocked_by":0,"place":{"best_day":352,"declination":2},"faintness":500,"rarity":114,"features":["body","shell","white_dwarf","halo"],"seed":462243339},"light":13504802,"minutes":1650,"printed_light":13504802},{"target":{"name":"Anchor Galaxy","number":"26","kind":"edge_on","is_famous":true,"unlocked_by":0,"place":{"best_day":63,"declination":-5},"faintness":900,"rarity":130,"features":["body","dust_lanes","companion","stream"],"seed":1922560053},"light":5908937,"minutes":810,"printed_light":5908937},{"target":{"name":"Spindle Galaxy","number":"34","kind":"barred_spiral","is_famous":true,"unlocked_by":0,"place":{"best_day":138,"declination":19},"faintness":1400,"rarity":144,"features":["body","bar","arms","dust_lanes"],"seed":1988731121},"light":10883835,"minutes":690,"printed_light":10671506},{"target":{"name":"Thistle Asterism","number":"40","kind":"star_knot","is_famous":false,"unlocked_by":0,"place":{"best_day":247,"declination":27},"faintness":1500,"rarity":146,"features":["body"],"seed":366692528},"light":81333,"minutes":60,"printed_light":81333},{"target":{"name":"Thimble Pair","number":"43","kind":"collision","is_famous":false,"unlocked_by":0,"place":{"best_day":305,"declination":31},"faintness":2000,"rarity":158,"features":["body","dust_lanes","young_stars","tails"],"seed":912852028},"light":3214317,"minutes":1080,"printed_light":3214317},{"target":{"name":"Kettle Galaxy","number":"48","kind":"barred_spiral","is_famous":false,"unlocked_by":4,"place":{"best_day":332,"declination":26},"faintness":2600,"rarity":170,"features":["body","bar","arms","dust_lanes","companion"],"seed":4263321195},"light":4188031,"minutes":840,"printed_light":4188031},{"target":{"name":"Ember Galaxy","number":"55","kind":"ring_galaxy","is_famous":false,"unlocked_by":8,"place":{"best_day":0,"declination":10},"faintness":3400,"rarity":186,"features":["body","ring","young_stars","companion"],"seed":3207979664},"light":8579161,"minutes":1260,"printed_light":8579161},{"target":{"name":"Juniper Galaxy","number":"59","kind":"edge_on","is_famous":false,"unlocked_by":13,"place":{"best_day":31,"declination":8},"faintness":4400,"rarity":202,"features":["body","dust_lanes","companion","stream"],"seed":2493805733},"light":29181844,"minutes":960,"printed_light":29181844},{"target":{"name":"Otter Nebula","number":"64","kind":"nursery","is_famous":false,"unlocked_by":18,"place":{"best_day":347,"declination":6},"faintness":5600,"rarity":218,"features":["body","pillars","young_stars","halo"],"seed":3366932618},"light":15385630,"minutes":1800,"printed_light":15385630},{"target":{"name":"Moth Galaxy","number":"66","kind":"spiral","is_famous":false,"unlocked_by":23,"place":{"best_day":77,"declination":12},"faintness":7000,"rarity":236,"features":["body","arms","dust_lanes","young_stars","companion"],"seed":2228164422},"light":11596077,"minutes":900,"printed_light":11596077},{"target":{"name":"Magpie Cluster","number":"72","kind":"cluster","is_famous":false,"unlocked_by":28,"place":{"best_day":105,"declination":-3},"faintness":8600,"rarity":254,"features":["body","swarm","arcs"],"seed":2482934120},"light":16681690,"minutes":990,"printed_light":16681690},{"target":{"name":"Foxglove Nebula","number":"76","kind":"planetary","is_famous":false,"unlocked_by":32,"place":{"best_day":140,"declination":0},"faintness":10500,"rarity":274,"features":["body","shell","white_dwarf","halo"],"seed":741030206},"light":14770981,"minutes":540,"printed_light":14770981},{"target":{"name":"Mitten Veil","number":"83","kind":"remnant","is_famous":false,"unlocked_by":36,"place":{"best_day":163,"declination":32},"faintness":13000,"rarity":298,"features":["body","filaments","pulsar"],"seed":3884696},"light":25569217,"minutes":960,"printed_light":25569217},{"target":{"name":"Compass Asterism","number":"90","kind":"star_knot","is_famous":false,"unlocked_by":40,"place":{"best_day":195,"declination":18},"faintness":16000,"rarity":322,"features":["body"],"seed":4234013349},"light":870750,"minutes":30,"printed_light":870750},{"target":{"name":"Hare Galaxy","number":"95","kind":"elliptical","is_famous":false,"unlocked_by":44,"place":{"best_day":222,"declination":0},"faintness":20000,"rarity":352,"features":["body","jet","companion","ripples"],"seed":2775042092},"light":0,"minutes":0,"printed_light":0},{"target":{"name":"Bramble Veil","number":"99","kind":"remnant","is_famous":false,"unlocked_by":47,"place":{"best_day":248,"declination":7},"faintness":25000,"rarity":386,"features":["body","filaments","pulsar"],"seed":3691343069},"light":0,"minutes":0,"printed_light":0}],"gear":{"mirror":"mirror_45","camera":"cryogenic","site":"hilltop"},"cash":3383,"spent":7370,"logbook":[{"night_number":1,"id":1,"event":{"confirmed":"body"},"pay":10},{"night_number":1,"id":1,"event":{"confirmed":"pillars"},"pay":40},{"night_number":1,"id":0,"event":{"confirmed":"body"},"pay":10},{"night_number":1,"id":0,"event":{"confirmed":"arms"},"pay":36},{"night_number":1,"id":0,"event":{"confirmed":"dust_lanes"},"pay":52},{"night_number":1,"id":0,"event":{"confirmed":"young_stars"},"pay":72},{"night_number":1,"id":0,"event":"sold_prints","pay":36},{"night_number":1,"id":1,"event":"sold_prints","pay":13},{"night_number":2,"id":1,"event":{"confirmed":"young_stars"},"pay":71},{"night_number":2,"id":2,"event":{"confirmed":"body"},"pay":11},{"night_number":2,"id":2,"event":{"confirmed":"shell"},"pay":39},{"night_number":2,"id":1,"event":"sold_prints","pay":26},{"night_number":2,"id":2,"event":"sold_prints","pay":11},{"night_number":3,"id":1,"event":{"confirmed":"halo"},"pay":183},{"night_number":3,"id":1,"event":"sold_prints","pay":53},{"night_number":4,"id":5,"event":{"confirmed":"body"},"pay":14},{"night_number":4,"id":6,"event":{"confirmed":"body"},"pay":15},{"night_number":4,"id":2,"event":{"confirmed":"white_dwarf"},"pay":68},{"night_number":4,"id":8,"event":{"confirmed":"body"},"pay":18},{"night_number":4,"id":0,"event":"sold_prints","pay":49},{"night_number":4,"id":2,"event":"sold_prints","pay":22},{"night_number":5,"id":4,"event":{"confirmed":"body"},"pay":14},{"night_number":5,"id":7,"event":{"confirmed":"body"},"pay":17},{"night_number":5,"id":7,"event":{"confirmed":"bar"},"pay":42},{"night_number":5,"id":7,"event":{"confirmed":"arms"},"pay":59},{"night_number":5,"id":6,"event":"sold_prints","pay":22},{"night_number":5,"id":7,"event":"sold_prints","pay":20},{"night_number":5,"id":8,"event":"sold_prints","pay":29},{"night_number":7,"id":8,"event":{"confirmed":"ring"},"pay":279},{"night_number":8,"id":4,"event":{"confirmed":"bar"},"pay":36},{"night_number":8,"id":2,"event":{"confirmed":"halo"},"pay":205},{"night_number":8,"id":3,"event":{"confirmed":"body"},"pay":13},{"night_number":8,"id":1,"event":"sold_prints","pay":106},{"night_number":8,"id":2,"event":"sold_prints","pay":45},{"night_number":8,"id":4,"event":"sold_prints","pay":17},{"night_number":9,"id":6,"event":{"confirmed":"dust_lanes"},"pay":79},{"night_number":9,"id":10,"event":{"confirmed":"body"},"pay":21},{"night_number":9,"id":10,"event":{"confirmed":"pillars"},"pay":87},{"night_number":9,"id":3,"event":"sold_prints","pay":11},{"night_number":9,"id":6,"event":"sold_prints","pay":44},{"night_number":9,"id":10,"event":"sold_prints","pay":28},{"night_number":10,"id":6,"event":{"confirmed":"young_stars"},"pay":110},{"night_number":10,"id":6,"event":{"confirmed":"tails"},"pay":284},{"night_number":10,"id":7,"event":{"confirmed":"dust_lanes"},"pay":85},{"night_number":10,"id":3,"event":{"confirmed":"dust_lanes"},"pay":65},{"night_number":10,"id":3,"event":"sold_prints","pay":23},{"night_number":10,"id":7,"event":"sold_prints","pay":40},{"night_number":11,"id":9,"event":{"confirmed":"body"},"pay":20},{"night_number":11,"id":8,"event":{"confirmed":"young_stars"},"pay":130},{"night_number":11,"id":4,"event":{"confirmed":"arms"},"pay":50},{"night_number":11,"id":0,"event":"sold_prints","pay":99},{"night_number":11,"id":6,"event":"sold_prints","pay":88},{"night_number":11,"id":8,"event":"sold_prints","pay":59},{"night_number":12,"id":3,"event":{"confirmed":"companion"},"pay":156},{"night_number":12,"id":3,"event":"sold_prints","pay":46},{"night_number":13,"id":7,"event":{"confirmed":"companion"},"pay":204},{"night_number":13,"id":4,"event":{"confirmed":"dust_lanes"},"pay":72},{"night_number":13,"id":4,"event":"sold_prints","pay":34},{"night_number":13,"id":7,"event":"sold_prints","pay":81},{"night_number":13,"id":10,"event":"sold_prints","pay":56},{"night_number":14,"id":10,"event":{"confirmed":"young_stars"},"pay":152},{"night_number":14,"id":8,"event":{"confirmed":"companion"},"pay":223},{"night_number":14,"id":3,"event":{"confirmed":"stream"},"pay":338},{"night_number":14,"id":11,"event":{"confirmed":"body"},"pay":23},{"night_number":14,"id":11,"event":{"confirmed":"arms"},"pay":82},{"night_number":14,"id":8,"event":"sold_prints","pay":119},{"night_number":14,"id":11,"event":"sold_prints","pay":28},{"night_number":15,"id":11,"event":{"confirmed":"dust_lanes"},"pay":118},{"night_number":15,"id":9,"event":{"confirmed":"dust_lanes"},"pay":101},{"night_number":15,"id":2,"event":"sold_prints","pay":91},{"night_number":15,"id":9,"event":"sold_prints","pay":54},{"night_number":15,"id":11,"event":"sold_prints","pay":56},{"night_number":16,"id":11,"event":{"confirmed":"young_stars"},"pay":165},{"night_number":16,"id":14,"event":{"confirmed":"body"},"pay":29},{"night_number":17,"id":12,"event":{"confirmed":"body"},"pay":25},{"night_number":17,"id":12,"event":{"confirmed":"swarm"},"pay":152},{"night_number":17,"id":10,"event":"sold_prints","pay":113},{"night_number":17,"id":12,"event":"sold_prints","pay":25},{"night_number":17,"id":14,"event":"sold_prints","pay":38},{"night_number":18,"id":10,"event":{"confirmed":"halo"},"pay":392},{"night_number":18,"id":14,"event":{"confirmed":"filaments"},"pay":178},{"night_number":18,"id":13,"event":{"confirmed":"body"},"pay":27},{"night_number":18,"id":13,"event":{"confirmed":"shell"},"pay":95},{"night_number":18,"id":12,"event":"sold_prints","pay":50},{"night_number":18,"id":13,"event":"sold_prints","pay":27},{"night_number":19,"id":9,"event":{"confirmed":"companion"},"pay":242},{"night_number":19,"id":9,"event":"sold_prints","pay":72},{"night_number":19,"id":14,"event":"sold_prints","pay":77},{"night_number":20,"id":9,"event":{"confirmed":"stream"},"pay":525},{"night_number":20,"id":11,"event":{"confirmed":"companion"},"pay":283},{"night_number":20,"id":11,"event":"sold_prints","pay":113},{"night_number":20,"id":12,"event":"sold_prints","pay":101},{"night_number":21,"id":12,"event":{"confirmed":"arcs"},"pay":1016},{"night_number":21,"id":1,"event":"sold_prints","pay":212},{"night_number":22,"id":13,"event":{"confirmed":"white_dwarf"},"pay":164},{"night_number":22,"id":3,"event":"sold_prints","pay":93},{"night_number":22,"id":13,"event":"sold_prints","pay":54},{"night_number":23,"id":2,"event":"sold_prints","pay":182},{"night_number":23,"id":4,"event":"sold_prints","pay":69},{"night_number":23,"id":9,"event":"sold_prints","pay":145},{"night_number":23,"id":14,"event":"sold_prints","pay":154},{"night_number":24,"id":14,"event":{"confirmed":"pulsar"},"pay":655},{"night_number":24,"id":15,"event":{"confirmed":"body"},"pay":32},{"night_number":24,"id":4,"event":"sold_prints","pay":138}]}
