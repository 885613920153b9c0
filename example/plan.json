{
  "policy": {"poll_ms": 100},
  "machines": [
    {
      "name": "mill-1",
      "address": "127.0.0.1:7001",
      "tools": [
        {"pocket": 1, "kind": "flat-12", "length_um": 95000, "life_seconds": 3600, "rated_load": 60, "max_load": 120},
        {"pocket": 2, "kind": "flat-12", "length_um": 95000, "life_seconds": 7200, "rated_load": 60, "max_load": 120},
        {"pocket": 3, "kind": "ball-6", "length_um": 70000, "life_seconds": 5400, "rated_load": 20, "max_load": 60},
        {"pocket": 4, "kind": "ball-6", "length_um": 70000, "life_seconds": 5400, "rated_load": 20, "max_load": 60}
      ],
      "pieces": [
        {"name": "cap-core", "operations": [
          {"name": "rough", "pass": "roughing", "kind": "flat-12", "seconds": 4200, "load": 60},
          {"name": "finish", "pass": "finishing", "kind": "ball-6", "seconds": 3600, "load": 20}
        ]},
        {"name": "cap-cavity", "operations": [
          {"name": "rough", "pass": "roughing", "kind": "flat-12", "seconds": 2400, "load": 75},
          {"name": "finish", "pass": "finishing", "kind": "ball-6", "seconds": 3000, "load": 20}
        ]},
        {"name": "cap-insert", "operations": [
          {"name": "finish", "pass": "finishing", "kind": "ball-6", "seconds": 2400, "load": 20}
        ]}
      ]
    },
    {
      "name": "mill-2",
      "address": "127.0.0.1:7002",
      "tools": [
        {"pocket": 1, "kind": "flat-8", "length_um": 82000, "life_seconds": 7200, "rated_load": 40, "max_load": 90},
        {"pocket": 2, "kind": "ball-4", "length_um": 64000, "life_seconds": 7200, "rated_load": 15, "max_load": 50}
      ],
      "pieces": [
        {"name": "lid-core", "operations": [
          {"name": "rough", "pass": "roughing", "kind": "flat-8", "seconds": 3000, "load": 40},
          {"name": "finish", "pass": "finishing", "kind": "ball-4", "seconds": 2700, "load": 15}
        ]},
        {"name": "lid-cavity", "operations": [
          {"name": "rough", "pass": "roughing", "kind": "flat-8", "seconds": 2700, "load": 40}
        ]},
        {"name": "lid-slide", "operations": [
          {"name": "finish", "pass": "finishing", "kind": "ball-4", "seconds": 1800, "load": 15}
        ]}
      ]
    }
  ]
}
