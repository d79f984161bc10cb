{"mark":"L1","title":"","grade":"g8_8",
"fitting":{"nut_side":"near","head_washers":0,"nut_washers":1},"obstructions":[],"plates":[
{"id":1,"name":"Strap","thickness":10.0,"section":"flat","leg":80.0,
  "outline":{"length":400.0,"width":100.0,"angle":0.0,"along":60.0,"across":0.0},
  "patterns":[{"size":"m20","along":40.0,"across":0.0,"angle":0.0,"rows":2,"lines":1,
    "pitch":70.0,"gauge":70.0,"undrilled":[],"fittings":[
    {"spot":{"row":0,"line":0},"fitting":{"nut_side":"near","head_washers":2,"nut_washers":1}},
    {"spot":{"row":1,"line":0},"fitting":{"nut_side":"far","head_washers":0,"nut_washers":1}}]}]},
{"id":0,"name":"Gusset","thickness":12.0,"section":"flat","leg":80.0,
  "outline":{"length":300.0,"width":200.0,"angle":0.0,"along":0.0,"across":0.0},
  "patterns":[{"size":"m20","along":100.0,"across":0.0,"angle":0.0,"rows":2,"lines":1,
    "pitch":70.0,"gauge":70.0,"undrilled":[],"fittings":[
    {"spot":{"row":0,"line":0},"fitting":{"nut_side":"near","head_washers":2,"nut_washers":1}}]}]}]}
