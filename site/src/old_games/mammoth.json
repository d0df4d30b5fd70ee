{"breed": "mammoth", "seed": 208551963, "hints": 3, "exhales": [
  ["pop", "loll", "acute", "idea", "nod"],
  ["pep", "lapel", "epoch", "also", "duly"],
  ["pet", "llama", "elfin", "agog", "duly"],
  ["toss", "audio", "nasal", "gore", "yams"],
  ["sofa", "oasis", "locust", "ease", "spur"],
  ["ajar", "silica", "tartan", "exit", "rams"],
  ["rump", "albino", "network", "trite", "soar"],
  ["pita", "ordeal", "keyboard", "enzyme", "rear"],
  ["awning", "lintel", "discrete", "eleven", "rims"],
  ["graphic", "languid", "eighteen", "notion", "sign"],
  ["granola", "lighten", "exciting", "neural", "side"],
  ["aimless", "neglect", "gardener", "lasagna", "equip"],
  ["sunless", "tourism", "rutabaga", "auditor", "pursuit"],
  ["sapling", "minister", "anaconda", "ruthless", "tenuous"]
]}
