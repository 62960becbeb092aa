{"type":"FeatureCollection","features":[
{"type":"Feature","properties":{"name":"Ash"},"geometry":{"type":"Polygon","coordinates":[[[0,0],[40,0],[40,20],[0,20],[0,0]]]}},
{"type":"Feature","properties":{"name":"Birch"},"geometry":{"type":"Polygon","coordinates":[[[0,20],[40,20],[40,24],[32,40],[0,40],[0,20]]]}},
{"type":"Feature","properties":{"name":"Cedar"},"geometry":{"type":"Polygon","coordinates":[[[40,0],[70,0],[70,40],[32,40],[40,24],[40,0]]]}},
{"type":"Feature","properties":{"name":"Elm"},"geometry":{"type":"Polygon","coordinates":[[[70,0],[100,0],[100,20],[70,20],[70,0]]]}},
{"type":"Feature","properties":{"name":"Fir"},"geometry":{"type":"Polygon","coordinates":[[[70,20],[100,20],[100,40],[70,40],[70,20]]]}}
]}
