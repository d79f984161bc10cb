{"bolted_joint":{"joint":{"mark":"T1","title":"","grade":"g8_8","fitting":{"nut_side":"near",
"head_washers":0,"nut_washers":1},"has_one_length":false,"plates":[{"id":1,"name":"Strap",
"thickness":10.0,"outline":{"length":400.0,"width":100.0,"angle":0.0,"along":60.0,"across":0.0},
"section":"flat","leg":80.0,"patterns":[{"size":"m20","along":110.0,"across":0.0,"angle":0.0,
"rows":2,"lines":1,"pitch":70.0,"gauge":70.0,"undrilled":[],"fittings":[{"stet_version":2,
"spot":{"row":0,"line":0},"own":{"washers":{"head":2,"nut":1}},"id":0,"home":{"x":170000,"y":0},
"standing":"doubtful","mixed_at":{"x":170000,"y":0}}]}]},{"id":0,"name":"Gusset","thickness":12.0,
"outline":{"length":300.0,"width":200.0,"angle":0.0,"along":0.0,"across":0.0},"section":"flat",
"leg":80.0,"patterns":[{"size":"m20","along":170.0,"across":0.0,"angle":0.0,"rows":2,"lines":1,
"pitch":70.0,"gauge":70.0,"undrilled":[],"fittings":[{"stet_version":2,"spot":{"row":0,"line":0},
"own":{"washers":{"head":2,"nut":1}},"id":0,"home":{"x":170000,"y":0},"standing":"doubtful",
"mixed_at":{"x":170000,"y":0}}]}]}],"obstructions":[]},"releases":{"signatures":[]}}}
