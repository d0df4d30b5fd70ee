{"first_opened": "2027-01-09", "exhales": [
  ["tao", "roux", "umbel", "nori", "kip"],
  ["okra", "xylem", "lanai", "ibis", "pas"],
  ["aqua", "myself", "itself", "sari", "six"],
  ["apex", "facade", "falcon", "igloo", "xenon"],
  ["xylene", "eleven", "notepad", "obese", "naked"],
  ["earwax", "native", "daughter", "embryo", "detox"],
  ["xylitol", "echidna", "relevant", "oblong", "xerox"],
  ["xylitol", "echidna", "relevant", "oppose", "xerox"]
], "hinted": [{"word": "xerox", "place": 3}], "standing": "under_way", "seal": 1463319537}
