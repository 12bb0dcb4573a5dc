{"version": "7", "total": 5, "items": [
  {"id": "B-1", "outline": [[0, -0.1], [20, -0.1], [20, 15], [0, 15]], "height": 12},
  {"id": "B-2", "outline": [[16, -8], [20, -8], [20, -11], [16, -11]], "height": 3},
  {"id": "B-3", "outline": [[170, 0], [200, 0], [200, 12], [170, 12]], "height": 7},
  {"id": "B-4", "outline": [[400, 0], [408, 6], [402, 14], [394, 8]], "height": 9},
  {"id": "B-5", "outline": [[600, 0], [610, 0], [610, 10], [600, 10]], "height": 6}
]}
