{"breed": "elephant", "seed": 0, "hints": 3, "exhales": [
  ["tab", "urge", "suds", "kit"],
  ["bin", "exude", "scene", "top"],
  ["news", "extra", "ethic", "puck"],
  ["suck", "alkali", "chess", "kinds"],
  ["king", "indigo", "sundial", "squad"],
  ["guess", "oregano", "laborer", "dense"],
  ["sugary", "orbital", "rapidly", "eighth"],
  ["suburb", "operate", "rotunda", "expand"],
  ["besides", "evidence", "arsenic", "depart"],
  ["sensual", "empanada", "clueless", "tempest"]
]}
