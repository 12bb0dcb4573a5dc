{"version": "1", "total": 4, "items": [
  {"id": "M-1", "title": "The Heron", "left": [0, 0], "right": [20, 0], "bottom": 1, "top": 11,
   "spots": [{"name": "Market Square", "position": [10, -40], "eye_height": 1.6},
             {"name": "Mill Bridge", "position": [60, -30], "eye_height": 6}]},
  {"id": "M-2", "title": "Night Shift", "left": [200, 0], "right": [200, 12], "bottom": 0, "top": 6,
   "spots": [{"name": "Dock Road", "position": [225, 6], "eye_height": 1.6}]},
  {"id": "M-3", "title": "Marigolds", "left": [400, 0], "right": [408, 6], "bottom": 0, "top": 8,
   "spots": [{"name": "School Gate", "position": [416, -13], "eye_height": 1.6}]},
  {"id": "M-4", "title": "Blue Door", "left": [600, 0], "right": [610, 0], "bottom": 0, "top": 5,
   "spots": [{"name": "Elm Street", "position": [605, -15], "eye_height": 1.6}]}
]}
