{"yard":{"stock":{"tanks":[{"n":1,"c":"black","s":450.0},{"n":2,"c":"black","s":450.5},{"n":3,"c":"black","s":451.0}],"lids":[{"n":11,"c":"black","s":449.0}],"clearance":{"tightest":0.5,"loosest":3.0},"fitted":[],"rejected":[],"misses":[],"aside_by_hand":[{"k":"tank","n":1}]},"suggested":[{"tank":{"n":2,"c":"black","s":450.5},"lid":{"n":11,"c":"black","s":449.0}}],"place":0},"steps":[
{"change":{"add":["tank",{"n":1,"c":"black","s":450.0}]},"before":{"stock":{"tanks":[],"lids":[],"clearance":{"tightest":0.5,"loosest":3.0},"fitted":[],"rejected":[],"misses":[],"aside_by_hand":[]},"suggested":[],"place":0}},
{"change":{"add":["tank",{"n":2,"c":"black","s":450.5}]},"before":{"stock":{"tanks":[{"n":1,"c":"black","s":450.0}],"lids":[],"clearance":{"tightest":0.5,"loosest":3.0},"fitted":[],"rejected":[],"misses":[],"aside_by_hand":[]},"suggested":[],"place":0}},
{"change":{"add":["tank",{"n":3,"c":"black","s":451.0}]},"before":{"stock":{"tanks":[{"n":1,"c":"black","s":450.0},{"n":2,"c":"black","s":450.5}],"lids":[],"clearance":{"tightest":0.5,"loosest":3.0},"fitted":[],"rejected":[],"misses":[],"aside_by_hand":[]},"suggested":[],"place":0}},
{"change":{"add":["lid",{"n":11,"c":"black","s":449.0}]},"before":{"stock":{"tanks":[{"n":1,"c":"black","s":450.0},{"n":2,"c":"black","s":450.5},{"n":3,"c":"black","s":451.0}],"lids":[],"clearance":{"tightest":0.5,"loosest":3.0},"fitted":[],"rejected":[],"misses":[],"aside_by_hand":[]},"suggested":[],"place":0}},
{"change":{"set_aside":["tank",{"n":1,"c":"black","s":450.0}]},"before":{"stock":{"tanks":[{"n":1,"c":"black","s":450.0},{"n":2,"c":"black","s":450.5},{"n":3,"c":"black","s":451.0}],"lids":[{"n":11,"c":"black","s":449.0}],"clearance":{"tightest":0.5,"loosest":3.0},"fitted":[],"rejected":[],"misses":[],"aside_by_hand":[]},"suggested":[{"tank":{"n":1,"c":"black","s":450.0},"lid":{"n":11,"c":"black","s":449.0}}],"place":0}}]}
