{"mark":"N4","title":"Roof truss T2, bottom chord node","grade":"g8_8",
"fitting":{"nut_side":"near","head_washers":0,"nut_washers":1},"plates":[{"id":4,
"name":"Chord near","thickness":12.0,"outline":{"length":900.0,"width":150.0,"angle":0.0,
"along":-450.0,"across":0.0},"section":"angle_right","leg":80.0,"patterns":[{"size":"m20",
"along":225.0,"across":12.0,"angle":0.0,"rows":4,"lines":2,"pitch":150.0,"gauge":60.0,
"undrilled":[],"fittings":[{"stet_version":2,"spot":{"row":2,"line":0},"own":{"nut_side":"far"},
"id":0,"home":{"x":75000,"y":42000},"standing":"sure"},{"stet_version":2,"spot":{"row":2,
"line":1},"own":{"nut_side":"far"},"id":1,"home":{"x":75000,"y":-18000},"standing":"sure"}]}]},
{"id":1,"name":"Diagonal D1 near","thickness":8.0,"outline":{"length":340.0,"width":100.0,
"angle":135.0,"along":200.0,"across":0.0},"section":"angle_left","leg":65.0,
"patterns":[{"size":"m20","along":45.0,"across":-6.0,"angle":0.0,"rows":3,"lines":1,
"pitch":70.0,"gauge":70.0,"undrilled":[],"fittings":[]}]},
{"id":2,"name":"Diagonal D2","thickness":8.0,"outline":{"length":340.0,"width":100.0,
"angle":45.0,"along":200.0,"across":0.0},"section":"angle_left","leg":65.0,
"patterns":[{"size":"m20","along":45.0,"across":-6.0,"angle":0.0,"rows":3,"lines":1,
"pitch":70.0,"gauge":70.0,"undrilled":[],"fittings":[]}]},
{"id":3,"name":"Vertical V1","thickness":8.0,"outline":{"length":300.0,"width":80.0,
"angle":90.0,"along":125.0,"across":0.0},"section":"angle_left","leg":50.0,
"patterns":[{"size":"m16","along":35.0,"across":-6.0,"angle":0.0,"rows":3,"lines":1,
"pitch":60.0,"gauge":70.0,"undrilled":[],"fittings":[]}]},
{"id":0,"name":"Gusset","thickness":12.0,"outline":{"length":680.0,"width":410.0,"angle":0.0,
"along":-340.0,"across":130.0},"section":"flat","leg":80.0,"patterns":[{"size":"m20",
"along":115.0,"across":-118.0,"angle":0.0,"rows":4,"lines":2,"pitch":150.0,"gauge":60.0,
"undrilled":[],"fittings":[{"stet_version":2,"spot":{"row":2,"line":0},"own":{"nut_side":"far"},
"id":0,"home":{"x":75000,"y":42000},"standing":"sure"},{"stet_version":2,"spot":{"row":2,
"line":1},"own":{"nut_side":"far"},"id":1,"home":{"x":75000,"y":-18000},"standing":"sure"}]},
{"size":"m20","along":171.0,"across":47.5,"angle":135.0,"rows":3,"lines":1,"pitch":70.0,
"gauge":70.0,"undrilled":[],"fittings":[]},{"size":"m20","along":517.5,"across":39.0,
"angle":45.0,"rows":3,"lines":1,"pitch":70.0,"gauge":70.0,"undrilled":[],"fittings":[]},
{"size":"m16","along":346.0,"across":30.0,"angle":90.0,"rows":3,"lines":1,"pitch":60.0,
"gauge":70.0,"undrilled":[],"fittings":[]}]},
{"id":6,"name":"Diagonal D1 far","thickness":8.0,"outline":{"length":340.0,"width":100.0,
"angle":135.0,"along":200.0,"across":0.0},"section":"angle_left","leg":65.0,
"patterns":[{"size":"m20","along":45.0,"across":-6.0,"angle":0.0,"rows":3,"lines":1,
"pitch":70.0,"gauge":70.0,"undrilled":[],"fittings":[]}]},
{"id":5,"name":"Chord far","thickness":12.0,"outline":{"length":900.0,"width":150.0,"angle":0.0,
"along":-450.0,"across":0.0},"section":"angle_right","leg":80.0,"patterns":[{"size":"m20",
"along":225.0,"across":12.0,"angle":0.0,"rows":4,"lines":2,"pitch":150.0,"gauge":60.0,
"undrilled":[],"fittings":[{"stet_version":2,"spot":{"row":2,"line":0},"own":{"nut_side":"far"},
"id":0,"home":{"x":75000,"y":42000},"standing":"sure"},{"stet_version":2,"spot":{"row":2,
"line":1},"own":{"nut_side":"far"},"id":1,"home":{"x":75000,"y":-18000},"standing":"sure"}]}]}],
"obstructions":[{"id":9,"name":"Tie beam flange","outline":{"length":110.0,"width":190.0,
"angle":0.0,"along":20.0,"across":0.0},"side":"near","gap":110.0,"depth":14.0}]}
