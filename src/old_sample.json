{
  "plan": {
    "steps": [
      {"stream": "thumbnails", "cut": {"detail": "medium"}},
      {"stream": "thumbnails", "cut": {"rate": "low"}},
      {"stream": "screen", "cut": {"rate": "medium"}},
      {"stream": "speaker", "cut": {"detail": "medium"}},
      {"stream": "thumbnails", "cut": {"rate": "medium"}},
      {"stream": "thumbnails", "cut": {"detail": "low"}},
      {"stream": "thumbnails", "cut": {"keep": 4}},
      {"stream": "speaker", "cut": {"rate": "medium"}},
      {"stream": "screen", "cut": {"detail": "medium"}},
      {"stream": "thumbnails", "cut": {"keep": 0}},
      {"stream": "speaker", "cut": {"detail": "low"}},
      {"stream": "screen", "cut": {"rate": "low"}},
      {"stream": "speaker", "cut": {"keep": 0}},
      {"stream": "screen", "cut": {"keep": 0}},
      {"stream": "voices", "cut": {"rate": "low"}},
      {"stream": "voices", "cut": {"detail": "low"}}
    ],
    "costs": {
      "voices": {
        "media": {"high": {"high": 40, "medium": 38, "low": 36}, "medium": {"high": 22, "medium": 21, "low": 20}, "low": {"high": 12, "medium": 11, "low": 10}},
        "overhead": {"high": 16, "medium": 8, "low": 6}
      },
      "speaker": {
        "media": {"high": {"high": 1500, "medium": 1000, "low": 650}, "medium": {"high": 600, "medium": 400, "low": 260}, "low": {"high": 200, "medium": 130, "low": 90}},
        "overhead": {"high": 80, "medium": 50, "low": 30}
      },
      "thumbnails": {
        "media": {"high": {"high": 300, "medium": 200, "low": 130}, "medium": {"high": 150, "medium": 100, "low": 65}, "low": {"high": 60, "medium": 40, "low": 25}},
        "overhead": {"high": 16, "medium": 8, "low": 4}
      },
      "screen": {
        "media": {"high": {"high": 1800, "medium": 900, "low": 300}, "medium": {"high": 1000, "medium": 500, "low": 160}, "low": {"high": 600, "medium": 300, "low": 100}},
        "overhead": {"high": 60, "medium": 30, "low": 10}
      }
    },
    "meetings": [
      {"name": "One-to-one", "counts": {"voices": 1, "speaker": 1, "thumbnails": 0, "screen": 0}},
      {"name": "Team", "counts": {"voices": 3, "speaker": 1, "thumbnails": 6, "screen": 0}},
      {"name": "Lecture", "counts": {"voices": 1, "speaker": 1, "thumbnails": 0, "screen": 1}},
      {"name": "All hands", "counts": {"voices": 3, "speaker": 1, "thumbnails": 12, "screen": 1}}
    ],
    "caution": {"margin_percent": 15, "wait_seconds": 4},
    "conditions": {"peak_kbps": 5000, "seed": 1}
  },
  "thresholds": [
    {
      "meeting": "One-to-one",
      "rungs": [
        {"rung": 0, "down_below_kbps": 1636, "up_at_kbps": 1882, "receives": {"voices": {"count": 1, "detail": "high", "rate": "high"}, "speaker": {"count": 1, "detail": "high", "rate": "high"}, "thumbnails": {"count": 0, "detail": "high", "rate": "high"}, "screen": {"count": 0, "detail": "high", "rate": "high"}}},
        {"rung": 4, "down_below_kbps": 736, "up_at_kbps": 847, "receives": {"voices": {"count": 1, "detail": "high", "rate": "high"}, "speaker": {"count": 1, "detail": "medium", "rate": "high"}, "thumbnails": {"count": 0, "detail": "high", "rate": "high"}, "screen": {"count": 0, "detail": "high", "rate": "high"}}},
        {"rung": 8, "down_below_kbps": 506, "up_at_kbps": 582, "receives": {"voices": {"count": 1, "detail": "high", "rate": "high"}, "speaker": {"count": 1, "detail": "medium", "rate": "medium"}, "thumbnails": {"count": 0, "detail": "high", "rate": "high"}, "screen": {"count": 0, "detail": "high", "rate": "high"}}},
        {"rung": 11, "down_below_kbps": 236, "up_at_kbps": 272, "receives": {"voices": {"count": 1, "detail": "high", "rate": "high"}, "speaker": {"count": 1, "detail": "low", "rate": "medium"}, "thumbnails": {"count": 0, "detail": "high", "rate": "high"}, "screen": {"count": 0, "detail": "high", "rate": "high"}}},
        {"rung": 13, "down_below_kbps": 56, "up_at_kbps": 65, "receives": {"voices": {"count": 1, "detail": "high", "rate": "high"}, "speaker": {"count": 0, "detail": "low", "rate": "medium"}, "thumbnails": {"count": 0, "detail": "high", "rate": "high"}, "screen": {"count": 0, "detail": "high", "rate": "high"}}},
        {"rung": 15, "down_below_kbps": 42, "up_at_kbps": 49, "receives": {"voices": {"count": 1, "detail": "high", "rate": "low"}, "speaker": {"count": 0, "detail": "low", "rate": "medium"}, "thumbnails": {"count": 0, "detail": "high", "rate": "high"}, "screen": {"count": 0, "detail": "high", "rate": "high"}}},
        {"rung": 16, "down_below_kbps": 16, "up_at_kbps": 16, "receives": {"voices": {"count": 1, "detail": "low", "rate": "low"}, "speaker": {"count": 0, "detail": "low", "rate": "medium"}, "thumbnails": {"count": 0, "detail": "high", "rate": "high"}, "screen": {"count": 0, "detail": "high", "rate": "high"}}}
      ]
    },
    {
      "meeting": "Team",
      "rungs": [
        {"rung": 0, "down_below_kbps": 3644, "up_at_kbps": 4191, "receives": {"voices": {"count": 3, "detail": "high", "rate": "high"}, "speaker": {"count": 1, "detail": "high", "rate": "high"}, "thumbnails": {"count": 6, "detail": "high", "rate": "high"}, "screen": {"count": 0, "detail": "high", "rate": "high"}}},
        {"rung": 1, "down_below_kbps": 2744, "up_at_kbps": 3156, "receives": {"voices": {"count": 3, "detail": "high", "rate": "high"}, "speaker": {"count": 1, "detail": "high", "rate": "high"}, "thumbnails": {"count": 6, "detail": "medium", "rate": "high"}, "screen": {"count": 0, "detail": "high", "rate": "high"}}},
        {"rung": 2, "down_below_kbps": 2162, "up_at_kbps": 2487, "receives": {"voices": {"count": 3, "detail": "high", "rate": "high"}, "speaker": {"count": 1, "detail": "high", "rate": "high"}, "thumbnails": {"count": 6, "detail": "medium", "rate": "low"}, "screen": {"count": 0, "detail": "high", "rate": "high"}}},
        {"rung": 4, "down_below_kbps": 1262, "up_at_kbps": 1452, "receives": {"voices": {"count": 3, "detail": "high", "rate": "high"}, "speaker": {"count": 1, "detail": "medium", "rate": "high"}, "thumbnails": {"count": 6, "detail": "medium", "rate": "low"}, "screen": {"count": 0, "detail": "high", "rate": "high"}}},
        {"rung": 6, "down_below_kbps": 1022, "up_at_kbps": 1176, "receives": {"voices": {"count": 3, "detail": "high", "rate": "high"}, "speaker": {"count": 1, "detail": "medium", "rate": "high"}, "thumbnails": {"count": 6, "detail": "low", "rate": "low"}, "screen": {"count": 0, "detail": "high", "rate": "high"}}},
        {"rung": 7, "down_below_kbps": 964, "up_at_kbps": 1109, "receives": {"voices": {"count": 3, "detail": "high", "rate": "high"}, "speaker": {"count": 1, "detail": "medium", "rate": "high"}, "thumbnails": {"count": 4, "detail": "low", "rate": "low"}, "screen": {"count": 0, "detail": "high", "rate": "high"}}},
        {"rung": 8, "down_below_kbps": 734, "up_at_kbps": 845, "receives": {"voices": {"count": 3, "detail": "high", "rate": "high"}, "speaker": {"count": 1, "detail": "medium", "rate": "medium"}, "thumbnails": {"count": 4, "detail": "low", "rate": "low"}, "screen": {"count": 0, "detail": "high", "rate": "high"}}},
        {"rung": 10, "down_below_kbps": 618, "up_at_kbps": 711, "receives": {"voices": {"count": 3, "detail": "high", "rate": "high"}, "speaker": {"count": 1, "detail": "medium", "rate": "medium"}, "thumbnails": {"count": 0, "detail": "low", "rate": "low"}, "screen": {"count": 0, "detail": "high", "rate": "high"}}},
        {"rung": 11, "down_below_kbps": 348, "up_at_kbps": 401, "receives": {"voices": {"count": 3, "detail": "high", "rate": "high"}, "speaker": {"count": 1, "detail": "low", "rate": "medium"}, "thumbnails": {"count": 0, "detail": "low", "rate": "low"}, "screen": {"count": 0, "detail": "high", "rate": "high"}}},
        {"rung": 13, "down_below_kbps": 168, "up_at_kbps": 194, "receives": {"voices": {"count": 3, "detail": "high", "rate": "high"}, "speaker": {"count": 0, "detail": "low", "rate": "medium"}, "thumbnails": {"count": 0, "detail": "low", "rate": "low"}, "screen": {"count": 0, "detail": "high", "rate": "high"}}},
        {"rung": 15, "down_below_kbps": 126, "up_at_kbps": 145, "receives": {"voices": {"count": 3, "detail": "high", "rate": "low"}, "speaker": {"count": 0, "detail": "low", "rate": "medium"}, "thumbnails": {"count": 0, "detail": "low", "rate": "low"}, "screen": {"count": 0, "detail": "high", "rate": "high"}}},
        {"rung": 16, "down_below_kbps": 48, "up_at_kbps": 48, "receives": {"voices": {"count": 3, "detail": "low", "rate": "low"}, "speaker": {"count": 0, "detail": "low", "rate": "medium"}, "thumbnails": {"count": 0, "detail": "low", "rate": "low"}, "screen": {"count": 0, "detail": "high", "rate": "high"}}}
      ]
    },
    {
      "meeting": "Lecture",
      "rungs": [
        {"rung": 0, "down_below_kbps": 3496, "up_at_kbps": 4021, "receives": {"voices": {"count": 1, "detail": "high", "rate": "high"}, "speaker": {"count": 1, "detail": "high", "rate": "high"}, "thumbnails": {"count": 0, "detail": "high", "rate": "high"}, "screen": {"count": 1, "detail": "high", "rate": "high"}}},
        {"rung": 3, "down_below_kbps": 2566, "up_at_kbps": 2951, "receives": {"voices": {"count": 1, "detail": "high", "rate": "high"}, "speaker": {"count": 1, "detail": "high", "rate": "high"}, "thumbnails": {"count": 0, "detail": "high", "rate": "high"}, "screen": {"count": 1, "detail": "high", "rate": "medium"}}},
        {"rung": 4, "down_below_kbps": 1666, "up_at_kbps": 1916, "receives": {"voices": {"count": 1, "detail": "high", "rate": "high"}, "speaker": {"count": 1, "detail": "medium", "rate": "high"}, "thumbnails": {"count": 0, "detail": "high", "rate": "high"}, "screen": {"count": 1, "detail": "high", "rate": "medium"}}},
        {"rung": 8, "down_below_kbps": 1436, "up_at_kbps": 1652, "receives": {"voices": {"count": 1, "detail": "high", "rate": "high"}, "speaker": {"count": 1, "detail": "medium", "rate": "medium"}, "thumbnails": {"count": 0, "detail": "high", "rate": "high"}, "screen": {"count": 1, "detail": "high", "rate": "medium"}}},
        {"rung": 9, "down_below_kbps": 1036, "up_at_kbps": 1192, "receives": {"voices": {"count": 1, "detail": "high", "rate": "high"}, "speaker": {"count": 1, "detail": "medium", "rate": "medium"}, "thumbnails": {"count": 0, "detail": "high", "rate": "high"}, "screen": {"count": 1, "detail": "medium", "rate": "medium"}}},
        {"rung": 11, "down_below_kbps": 766, "up_at_kbps": 881, "receives": {"voices": {"count": 1, "detail": "high", "rate": "high"}, "speaker": {"count": 1, "detail": "low", "rate": "medium"}, "thumbnails": {"count": 0, "detail": "high", "rate": "high"}, "screen": {"count": 1, "detail": "medium", "rate": "medium"}}},
        {"rung": 12, "down_below_kbps": 406, "up_at_kbps": 467, "receives": {"voices": {"count": 1, "detail": "high", "rate": "high"}, "speaker": {"count": 1, "detail": "low", "rate": "medium"}, "thumbnails": {"count": 0, "detail": "high", "rate": "high"}, "screen": {"count": 1, "detail": "medium", "rate": "low"}}},
        {"rung": 13, "down_below_kbps": 226, "up_at_kbps": 260, "receives": {"voices": {"count": 1, "detail": "high", "rate": "high"}, "speaker": {"count": 0, "detail": "low", "rate": "medium"}, "thumbnails": {"count": 0, "detail": "high", "rate": "high"}, "screen": {"count": 1, "detail": "medium", "rate": "low"}}},
        {"rung": 14, "down_below_kbps": 56, "up_at_kbps": 65, "receives": {"voices": {"count": 1, "detail": "high", "rate": "high"}, "speaker": {"count": 0, "detail": "low", "rate": "medium"}, "thumbnails": {"count": 0, "detail": "high", "rate": "high"}, "screen": {"count": 0, "detail": "medium", "rate": "low"}}},
        {"rung": 15, "down_below_kbps": 42, "up_at_kbps": 49, "receives": {"voices": {"count": 1, "detail": "high", "rate": "low"}, "speaker": {"count": 0, "detail": "low", "rate": "medium"}, "thumbnails": {"count": 0, "detail": "high", "rate": "high"}, "screen": {"count": 0, "detail": "medium", "rate": "low"}}},
        {"rung": 16, "down_below_kbps": 16, "up_at_kbps": 16, "receives": {"voices": {"count": 1, "detail": "low", "rate": "low"}, "speaker": {"count": 0, "detail": "low", "rate": "medium"}, "thumbnails": {"count": 0, "detail": "high", "rate": "high"}, "screen": {"count": 0, "detail": "medium", "rate": "low"}}}
      ]
    },
    {
      "meeting": "All hands",
      "rungs": [
        {"rung": 0, "down_below_kbps": 7400, "up_at_kbps": 8510, "receives": {"voices": {"count": 3, "detail": "high", "rate": "high"}, "speaker": {"count": 1, "detail": "high", "rate": "high"}, "thumbnails": {"count": 12, "detail": "high", "rate": "high"}, "screen": {"count": 1, "detail": "high", "rate": "high"}}},
        {"rung": 1, "down_below_kbps": 5600, "up_at_kbps": 6440, "receives": {"voices": {"count": 3, "detail": "high", "rate": "high"}, "speaker": {"count": 1, "detail": "high", "rate": "high"}, "thumbnails": {"count": 12, "detail": "medium", "rate": "high"}, "screen": {"count": 1, "detail": "high", "rate": "high"}}},
        {"rung": 2, "down_below_kbps": 4436, "up_at_kbps": 5102, "receives": {"voices": {"count": 3, "detail": "high", "rate": "high"}, "speaker": {"count": 1, "detail": "high", "rate": "high"}, "thumbnails": {"count": 12, "detail": "medium", "rate": "low"}, "screen": {"count": 1, "detail": "high", "rate": "high"}}},
        {"rung": 3, "down_below_kbps": 3506, "up_at_kbps": 4032, "receives": {"voices": {"count": 3, "detail": "high", "rate": "high"}, "speaker": {"count": 1, "detail": "high", "rate": "high"}, "thumbnails": {"count": 12, "detail": "medium", "rate": "low"}, "screen": {"count": 1, "detail": "high", "rate": "medium"}}},
        {"rung": 4, "down_below_kbps": 2606, "up_at_kbps": 2997, "receives": {"voices": {"count": 3, "detail": "high", "rate": "high"}, "speaker": {"count": 1, "detail": "medium", "rate": "high"}, "thumbnails": {"count": 12, "detail": "medium", "rate": "low"}, "screen": {"count": 1, "detail": "high", "rate": "medium"}}},
        {"rung": 6, "down_below_kbps": 2126, "up_at_kbps": 2445, "receives": {"voices": {"count": 3, "detail": "high", "rate": "high"}, "speaker": {"count": 1, "detail": "medium", "rate": "high"}, "thumbnails": {"count": 12, "detail": "low", "rate": "low"}, "screen": {"count": 1, "detail": "high", "rate": "medium"}}},
        {"rung": 7, "down_below_kbps": 1894, "up_at_kbps": 2179, "receives": {"voices": {"count": 3, "detail": "high", "rate": "high"}, "speaker": {"count": 1, "detail": "medium", "rate": "high"}, "thumbnails": {"count": 4, "detail": "low", "rate": "low"}, "screen": {"count": 1, "detail": "high", "rate": "medium"}}},
        {"rung": 8, "down_below_kbps": 1664, "up_at_kbps": 1914, "receives": {"voices": {"count": 3, "detail": "high", "rate": "high"}, "speaker": {"count": 1, "detail": "medium", "rate": "medium"}, "thumbnails": {"count": 4, "detail": "low", "rate": "low"}, "screen": {"count": 1, "detail": "high", "rate": "medium"}}},
        {"rung": 9, "down_below_kbps": 1264, "up_at_kbps": 1454, "receives": {"voices": {"count": 3, "detail": "high", "rate": "high"}, "speaker": {"count": 1, "detail": "medium", "rate": "medium"}, "thumbnails": {"count": 4, "detail": "low", "rate": "low"}, "screen": {"count": 1, "detail": "medium", "rate": "medium"}}},
        {"rung": 10, "down_below_kbps": 1148, "up_at_kbps": 1321, "receives": {"voices": {"count": 3, "detail": "high", "rate": "high"}, "speaker": {"count": 1, "detail": "medium", "rate": "medium"}, "thumbnails": {"count": 0, "detail": "low", "rate": "low"}, "screen": {"count": 1, "detail": "medium", "rate": "medium"}}},
        {"rung": 11, "down_below_kbps": 878, "up_at_kbps": 1010, "receives": {"voices": {"count": 3, "detail": "high", "rate": "high"}, "speaker": {"count": 1, "detail": "low", "rate": "medium"}, "thumbnails": {"count": 0, "detail": "low", "rate": "low"}, "screen": {"count": 1, "detail": "medium", "rate": "medium"}}},
        {"rung": 12, "down_below_kbps": 518, "up_at_kbps": 596, "receives": {"voices": {"count": 3, "detail": "high", "rate": "high"}, "speaker": {"count": 1, "detail": "low", "rate": "medium"}, "thumbnails": {"count": 0, "detail": "low", "rate": "low"}, "screen": {"count": 1, "detail": "medium", "rate": "low"}}},
        {"rung": 13, "down_below_kbps": 338, "up_at_kbps": 389, "receives": {"voices": {"count": 3, "detail": "high", "rate": "high"}, "speaker": {"count": 0, "detail": "low", "rate": "medium"}, "thumbnails": {"count": 0, "detail": "low", "rate": "low"}, "screen": {"count": 1, "detail": "medium", "rate": "low"}}},
        {"rung": 14, "down_below_kbps": 168, "up_at_kbps": 194, "receives": {"voices": {"count": 3, "detail": "high", "rate": "high"}, "speaker": {"count": 0, "detail": "low", "rate": "medium"}, "thumbnails": {"count": 0, "detail": "low", "rate": "low"}, "screen": {"count": 0, "detail": "medium", "rate": "low"}}},
        {"rung": 15, "down_below_kbps": 126, "up_at_kbps": 145, "receives": {"voices": {"count": 3, "detail": "high", "rate": "low"}, "speaker": {"count": 0, "detail": "low", "rate": "medium"}, "thumbnails": {"count": 0, "detail": "low", "rate": "low"}, "screen": {"count": 0, "detail": "medium", "rate": "low"}}},
        {"rung": 16, "down_below_kbps": 48, "up_at_kbps": 48, "receives": {"voices": {"count": 3, "detail": "low", "rate": "low"}, "speaker": {"count": 0, "detail": "low", "rate": "medium"}, "thumbnails": {"count": 0, "detail": "low", "rate": "low"}, "screen": {"count": 0, "detail": "medium", "rate": "low"}}}
      ]
    }
  ]
}
