{"title":"Rise from a chair","limits":{"trunk":{"low":-20,"high":60},"hip":{"low":-25,"high":130},"knee":{"low":0,"high":135},"ankle":{"low":-45,"high":35},"shoulder":{"low":-60,"high":170},"elbow":{"low":0,"high":145}},"last_frame":90,"room":{"seat":{"left":600,"top":450,"is_present":true},"step":{"left":1400,"top":170,"is_present":false},"rail":{"left":1250,"top":950,"is_present":false}},"keys":[{"frame":0,"pose":{"lean":2,"hips":{"x":930,"y":545},"near_foot":{"x":1210,"y":80},"far_foot":{"x":1240,"y":80},"near_hand":{"x":1230,"y":650},"far_hand":{"x":1275,"y":720}},"caption":"Sit tall near the front of the seat"},{"frame":30,"pose":{"lean":20,"hips":{"x":930,"y":545},"near_foot":{"x":1210,"y":80},"far_foot":{"x":1240,"y":80},"near_hand":{"x":1650,"y":760},"far_hand":{"x":1695,"y":830}},"caption":"Lean forward and reach"},{"frame":66,"pose":{"lean":0,"hips":{"x":1240,"y":907},"near_foot":{"x":1210,"y":80},"far_foot":{"x":1240,"y":80},"near_hand":{"x":1700,"y":1010},"far_hand":{"x":1745,"y":1080}},"caption":"Push up through your feet"},{"frame":84,"pose":{"lean":0,"hips":{"x":1240,"y":907},"near_foot":{"x":1210,"y":80},"far_foot":{"x":1240,"y":80},"near_hand":{"x":1270,"y":775},"far_hand":{"x":1400,"y":795}},"caption":"Stand tall"}],"clips":[{"part":"hips","surface":"seat","along":330,"first":0,"last":30},{"part":"near_foot","surface":"floor","along":1210,"first":0,"last":90},{"part":"far_foot","surface":"floor","along":1240,"first":0,"last":90}]}
