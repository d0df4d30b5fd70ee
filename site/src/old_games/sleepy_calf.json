{"breed": "calf", "seed": 5, "hints": 3, "exhales": [
  ["maw", "upon", "dew"],
  ["mat", "undo", "duo"],
  ["tow", "olive", "owe"],
  ["wet", "ennui", "even"],
  ["teak", "inlay", "neck"],
  ["then", "intro", "newt"],
  ["nine", "origin", "tubs"],
  ["exam", "nausea", "super"],
  ["music", "ascend", "rainy"],
  ["music", "azalea", "recap"],
  ["crumb", "antenna", "pleat"],
  ["brooch", "airline", "totem"],
  ["health", "explain", "median"],
  ["herald", "embargo", "median"],
  ["debris", "override", "nephew"],
  ["sixteen", "emergent", "wither"],
  ["sandbag", "exchange", "weevil"],
  ["glitter", "euphoria", "lemming"]
]}
