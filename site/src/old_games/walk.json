{"first_opened": "2027-01-11", "exhales": [
  ["fly", "orca", "gap"],
  ["yawl", "azure", "pot"],
  ["lamp", "errata", "tend"],
  ["pecan", "albino", "defer"],
  ["noise", "offline", "retell"],
  ["exceed", "empanada", "league"],
  ["eighth", "exposure", "linear"],
  ["hillock", "ensemble", "railing"]
], "hinted": [{"word": "let", "place": 2}], "standing": {"arrived": 55}, "seal": 420804071}
