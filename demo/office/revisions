{"version": "41", "total": 8, "items": [
  {"permit": "P-101", "number": 1, "status": "active", "work_starts": "2027-02-01", "works": [
    {"kind": "build", "outline": [[-5, -5], [25, -5], [25, -15], [-5, -15]], "height": 30}]},
  {"permit": "P-101", "number": 2, "status": "active", "work_starts": "2027-05-03", "works": [
    {"kind": "build", "outline": [[-5, -5], [10, -5], [10, -15], [-5, -15]], "height": 18}]},
  {"permit": "P-101", "number": 3, "status": "draft", "work_starts": "2027-05-03", "works": []},
  {"permit": "P-102", "number": 1, "status": "active", "work_starts": "2027-09-06", "works": [
    {"kind": "build", "outline": [[5, -20], [18, -20], [18, -26], [5, -26]], "height": 3}]},
  {"permit": "P-103", "number": 1, "status": "active", "work_starts": "2027-03-15", "works": [
    {"kind": "demolish", "outline": [[170, 0], [200, 0], [200, 12], [170, 12]]}]},
  {"permit": "P-104", "number": 1, "status": "active", "work_starts": "2027-07-12", "works": [
    {"kind": "resurface", "start": [400, 0], "end": [408, 6], "bottom": 0, "top": 3}]},
  {"permit": "P-105", "number": 1, "status": "active", "work_starts": "2027-02-15", "works": [
    {"kind": "build", "outline": [[590, 10], [620, 10], [620, 40], [590, 40]], "height": 90}]},
  {"permit": "P-106", "number": 1, "status": "active", "work_starts": "2027-02-15", "works": [
    {"kind": "build", "outline": [[598, -2], [612, -2], [612, -8], [598, -8]], "height": 4}]}
]}
