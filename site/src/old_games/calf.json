{"breed": "calf", "seed": 731904417, "hints": 3, "exhales": [
  ["ram", "idea", "bar"],
  ["mart", "aroma", "rob"],
  ["twig", "azalea", "bays"],
  ["groom", "absorb", "sweep"],
  ["graph", "alkali", "swarm"],
  ["havoc", "inertia", "motor"],
  ["cider", "anytime", "ridges"],
  ["refuel", "echidna", "strong"],
  ["lenient", "anteater", "gently"],
  ["turbine", "rainfall", "yardarm"]
]}
