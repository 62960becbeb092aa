{"type":"FeatureCollection","features":[
{"type":"Feature","properties":{"name":"West"},"geometry":{"type":"Polygon","coordinates":[[[0,0],[40,0],[40,40],[0,40],[0,0]]]}},
{"type":"Feature","properties":{"name":"Central"},"geometry":{"type":"Polygon","coordinates":[[[40,0],[70,0],[70,40],[40,40],[40,0]]]}},
{"type":"Feature","properties":{"name":"East"},"geometry":{"type":"Polygon","coordinates":[[[70,0],[100,0],[100,40],[70,40],[70,0]]]}}
]}
