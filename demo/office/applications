{"version": "41", "total": 6, "items": [
  {"id": "P-101", "title": "Flats on the car park", "status": "approved"},
  {"id": "P-102", "title": "Market hall", "status": "pending"},
  {"id": "P-103", "title": "Clear the old cannery", "status": "approved"},
  {"id": "P-104", "title": "Insulate the ground floor", "status": "pending"},
  {"id": "P-105", "title": "Tower behind the bakery", "status": "approved"},
  {"id": "P-106", "title": "Elm Street garages", "status": "withdrawn"}
]}
