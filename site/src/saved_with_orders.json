{"yard":{"stock":{"tanks":[{"n":1,"c":"black","s":450.0},{"n":2,"c":"black","s":450.5}],"lids":[{"n":11,"c":"black","s":449.0}],"clearance":{"tightest":0.5,"loosest":3.0},"fitted":[],"rejected":[{"tank":{"n":2,"c":"black","s":450.5},"lid":{"n":11,"c":"black","s":449.0}}],"misses":[{"p":{"k":"tank","n":2},"w":11,"s":false},{"p":{"k":"lid","n":11},"w":2,"s":false}],"aside_by_hand":[{"k":"tank","n":1},{"k":"lid","n":11}],"on_order":[2]},"suggested":[],"place":2,"check_place":{"k":"lid","n":11}},"steps":[
{"change":{"add":["tank",{"n":1,"c":"black","s":450.0}]},"before":{"stock":{"tanks":[],"lids":[],"clearance":{"tightest":0.5,"loosest":3.0},"fitted":[],"rejected":[],"misses":[],"aside_by_hand":[],"on_order":[]},"suggested":[],"place":0}},
{"change":{"add":["tank",{"n":2,"c":"black","s":450.5}]},"before":{"stock":{"tanks":[{"n":1,"c":"black","s":450.0}],"lids":[],"clearance":{"tightest":0.5,"loosest":3.0},"fitted":[],"rejected":[],"misses":[],"aside_by_hand":[],"on_order":[]},"suggested":[],"place":0}},
{"change":{"add":["lid",{"n":11,"c":"black","s":449.0}]},"before":{"stock":{"tanks":[{"n":1,"c":"black","s":450.0},{"n":2,"c":"black","s":450.5}],"lids":[],"clearance":{"tightest":0.5,"loosest":3.0},"fitted":[],"rejected":[],"misses":[],"aside_by_hand":[],"on_order":[]},"suggested":[],"place":0}},
{"change":{"set_on_order":[{"n":2,"c":"black","s":450.5},true]},"before":{"stock":{"tanks":[{"n":1,"c":"black","s":450.0},{"n":2,"c":"black","s":450.5}],"lids":[{"n":11,"c":"black","s":449.0}],"clearance":{"tightest":0.5,"loosest":3.0},"fitted":[],"rejected":[],"misses":[],"aside_by_hand":[],"on_order":[]},"suggested":[{"tank":{"n":1,"c":"black","s":450.0},"lid":{"n":11,"c":"black","s":449.0}}],"place":0}},
{"change":{"reject":{"tank":{"n":2,"c":"black","s":450.5},"lid":{"n":11,"c":"black","s":449.0}}},"before":{"stock":{"tanks":[{"n":1,"c":"black","s":450.0},{"n":2,"c":"black","s":450.5}],"lids":[{"n":11,"c":"black","s":449.0}],"clearance":{"tightest":0.5,"loosest":3.0},"fitted":[],"rejected":[],"misses":[],"aside_by_hand":[],"on_order":[2]},"suggested":[{"tank":{"n":2,"c":"black","s":450.5},"lid":{"n":11,"c":"black","s":449.0}}],"place":0}},
{"change":{"set_aside":["tank",{"n":1,"c":"black","s":450.0}]},"before":{"stock":{"tanks":[{"n":1,"c":"black","s":450.0},{"n":2,"c":"black","s":450.5}],"lids":[{"n":11,"c":"black","s":449.0}],"clearance":{"tightest":0.5,"loosest":3.0},"fitted":[],"rejected":[{"tank":{"n":2,"c":"black","s":450.5},"lid":{"n":11,"c":"black","s":449.0}}],"misses":[{"p":{"k":"tank","n":2},"w":11,"s":false},{"p":{"k":"lid","n":11},"w":2,"s":false}],"aside_by_hand":[],"on_order":[2]},"suggested":[{"tank":{"n":1,"c":"black","s":450.0},"lid":{"n":11,"c":"black","s":449.0}}],"place":2}},
{"change":{"set_aside":["lid",{"n":11,"c":"black","s":449.0}]},"before":{"stock":{"tanks":[{"n":1,"c":"black","s":450.0},{"n":2,"c":"black","s":450.5}],"lids":[{"n":11,"c":"black","s":449.0}],"clearance":{"tightest":0.5,"loosest":3.0},"fitted":[],"rejected":[{"tank":{"n":2,"c":"black","s":450.5},"lid":{"n":11,"c":"black","s":449.0}}],"misses":[{"p":{"k":"tank","n":2},"w":11,"s":false},{"p":{"k":"lid","n":11},"w":2,"s":false}],"aside_by_hand":[{"k":"tank","n":1}],"on_order":[2]},"suggested":[],"place":2}}]}
