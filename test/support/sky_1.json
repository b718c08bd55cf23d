{"seed":1,"night_number":1,"night":{"day":250},"bookings":[null,null,null,null,null,null,null,null,null,null,null,null,null,null,null,null,null,null],"slots_passed":0,"pictures":[{"target":{"name":"Saffron Galaxy","number":"11","kind":"spiral","is_famous":true,"unlocked_by":0,"place":{"best_day":276,"declination":11},"faintness":300,"rarity":104,"features":["body","arms","dust_lanes","young_stars","companion"],"seed":86035524},"light":0,"minutes":0,"printed_light":0},{"target":{"name":"Hare Nebula","number":"17","kind":"nursery","is_famous":true,"unlocked_by":0,"place":{"best_day":221,"declination":28},"faintness":260,"rarity":102,"features":["body","pillars","young_stars","halo"],"seed":2001846695},"light":0,"minutes":0,"printed_light":0},{"target":{"name":"Marigold Nebula","number":"23","kind":"planetary","is_famous":true,"unlocked_by":0,"place":{"best_day":338,"declination":-6},"faintness":500,"rarity":114,"features":["body","shell","white_dwarf","halo"],"seed":1316522752},"light":0,"minutes":0,"printed_light":0},{"target":{"name":"Clover Galaxy","number":"29","kind":"edge_on","is_famous":true,"unlocked_by":0,"place":{"best_day":57,"declination":11},"faintness":900,"rarity":130,"features":["body","dust_lanes","companion","stream"],"seed":2212788027},"light":0,"minutes":0,"printed_light":0},{"target":{"name":"Foxglove Galaxy","number":"35","kind":"barred_spiral","is_famous":true,"unlocked_by":0,"place":{"best_day":134,"declination":2},"faintness":1400,"rarity":144,"features":["body","bar","arms","dust_lanes","companion"],"seed":1208448239},"light":0,"minutes":0,"printed_light":0},{"target":{"name":"Anchor Nebula","number":"40","kind":"planetary","is_famous":false,"unlocked_by":0,"place":{"best_day":252,"declination":4},"faintness":1500,"rarity":146,"features":["body","shell","white_dwarf","halo"],"seed":1572093451},"light":0,"minutes":0,"printed_light":0},{"target":{"name":"Kettle Nebula","number":"42","kind":"nursery","is_famous":false,"unlocked_by":0,"place":{"best_day":300,"declination":26},"faintness":2000,"rarity":158,"features":["body","pillars","young_stars","halo"],"seed":545206283},"light":0,"minutes":0,"printed_light":0},{"target":{"name":"Bramble Asterism","number":"49","kind":"star_knot","is_famous":false,"unlocked_by":4,"place":{"best_day":323,"declination":33},"faintness":2600,"rarity":170,"features":["body"],"seed":2750120523},"light":0,"minutes":0,"printed_light":0},{"target":{"name":"Lantern Galaxy","number":"55","kind":"ring_galaxy","is_famous":false,"unlocked_by":8,"place":{"best_day":6,"declination":28},"faintness":3400,"rarity":186,"features":["body","ring","young_stars","companion"],"seed":1099298046},"light":0,"minutes":0,"printed_light":0},{"target":{"name":"Heron Pair","number":"56","kind":"collision","is_famous":false,"unlocked_by":13,"place":{"best_day":37,"declination":11},"faintness":4400,"rarity":202,"features":["body","dust_lanes","young_stars","tails"],"seed":3917884049},"light":0,"minutes":0,"printed_light":0},{"target":{"name":"Pearl Galaxy","number":"61","kind":"edge_on","is_famous":false,"unlocked_by":18,"place":{"best_day":350,"declination":5},"faintness":5600,"rarity":218,"features":["body","dust_lanes","stream"],"seed":2503407877},"light":0,"minutes":0,"printed_light":0},{"target":{"name":"Otter Galaxy","number":"68","kind":"spiral","is_famous":false,"unlocked_by":23,"place":{"best_day":83,"declination":27},"faintness":7000,"rarity":236,"features":["body","arms","dust_lanes","young_stars","companion"],"seed":1108836782},"light":0,"minutes":0,"printed_light":0},{"target":{"name":"Spindle Galaxy","number":"73","kind":"barred_spiral","is_famous":false,"unlocked_by":28,"place":{"best_day":110,"declination":6},"faintness":8600,"rarity":254,"features":["body","bar","arms","dust_lanes","companion"],"seed":1486109881},"light":0,"minutes":0,"printed_light":0},{"target":{"name":"Thimble Veil","number":"78","kind":"remnant","is_famous":false,"unlocked_by":32,"place":{"best_day":132,"declination":14},"faintness":10500,"rarity":274,"features":["body","filaments","pulsar"],"seed":3948249884},"light":0,"minutes":0,"printed_light":0},{"target":{"name":"Fiddle Galaxy","number":"85","kind":"elliptical","is_famous":false,"unlocked_by":36,"place":{"best_day":171,"declination":27},"faintness":13000,"rarity":298,"features":["body","jet","companion","ripples"],"seed":2576820578},"light":0,"minutes":0,"printed_light":0},{"target":{"name":"Teacup Asterism","number":"89","kind":"star_knot","is_famous":false,"unlocked_by":40,"place":{"best_day":191,"declination":0},"faintness":16000,"rarity":322,"features":["body"],"seed":783587083},"light":0,"minutes":0,"printed_light":0},{"target":{"name":"Moth Cluster","number":"92","kind":"cluster","is_famous":false,"unlocked_by":44,"place":{"best_day":211,"declination":34},"faintness":20000,"rarity":352,"features":["body","swarm","arcs"],"seed":776026757},"light":0,"minutes":0,"printed_light":0},{"target":{"name":"Willow Veil","number":"96","kind":"remnant","is_famous":false,"unlocked_by":47,"place":{"best_day":236,"declination":3},"faintness":25000,"rarity":386,"features":["body","filaments","pulsar"],"seed":3868939362},"light":0,"minutes":0,"printed_light":0}],"gear":{"mirror":"mirror_15","camera":"uncooled","site":"backyard"},"cash":0,"spent":0,"logbook":[],"supernovae":[]}
