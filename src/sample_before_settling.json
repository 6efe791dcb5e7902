{
  "plan": {
    "steps": [
      {"stream": "thumbnails", "cut": {"detail": "180p"}},
      {"stream": "thumbnails", "cut": {"rate": "7 fps"}},
      {"stream": "screen", "cut": {"rate": "5 fps"}},
      {"stream": "speaker", "cut": {"detail": "360p"}},
      {"stream": "thumbnails", "cut": {"rate": "15 fps"}},
      {"stream": "thumbnails", "cut": {"detail": "90p"}},
      {"stream": "thumbnails", "cut": {"keep": 4}},
      {"stream": "speaker", "cut": {"rate": "15 fps"}},
      {"stream": "screen", "cut": {"detail": "720p"}},
      {"stream": "thumbnails", "cut": {"keep": 0}},
      {"stream": "speaker", "cut": {"detail": "180p"}},
      {"stream": "screen", "cut": {"rate": "1 fps"}},
      {"stream": "speaker", "cut": {"keep": 0}},
      {"stream": "screen", "cut": {"keep": 0}},
      {"stream": "voices", "cut": {"rate": "60 ms"}},
      {"stream": "voices", "cut": {"detail": "muffled"}}
    ],
    "costs": {
      "voices": {
        "details": ["rich", "clear", "muffled"],
        "rates": ["20 ms", "40 ms", "60 ms"],
        "media": {"rich": {"20 ms": 40, "40 ms": 38, "60 ms": 36}, "clear": {"20 ms": 22, "40 ms": 21, "60 ms": 20}, "muffled": {"20 ms": 12, "40 ms": 11, "60 ms": 10}},
        "overhead": {"20 ms": 16, "40 ms": 8, "60 ms": 6}
      },
      "speaker": {
        "details": ["720p", "360p", "180p"],
        "rates": ["30 fps", "15 fps", "7 fps"],
        "media": {"720p": {"30 fps": 1500, "15 fps": 1000, "7 fps": 650}, "360p": {"30 fps": 600, "15 fps": 400, "7 fps": 260}, "180p": {"30 fps": 200, "15 fps": 130, "7 fps": 90}},
        "overhead": {"30 fps": 80, "15 fps": 50, "7 fps": 30}
      },
      "thumbnails": {
        "details": ["270p", "180p", "90p"],
        "rates": ["30 fps", "15 fps", "7 fps"],
        "media": {"270p": {"30 fps": 300, "15 fps": 200, "7 fps": 130}, "180p": {"30 fps": 150, "15 fps": 100, "7 fps": 65}, "90p": {"30 fps": 60, "15 fps": 40, "7 fps": 25}},
        "overhead": {"30 fps": 16, "15 fps": 8, "7 fps": 4}
      },
      "screen": {
        "details": ["1080p", "720p", "540p"],
        "rates": ["15 fps", "5 fps", "1 fps"],
        "media": {"1080p": {"15 fps": 1800, "5 fps": 900, "1 fps": 300}, "720p": {"15 fps": 1000, "5 fps": 500, "1 fps": 160}, "540p": {"15 fps": 600, "5 fps": 300, "1 fps": 100}},
        "overhead": {"15 fps": 60, "5 fps": 30, "1 fps": 10}
      }
    },
    "meetings": [
      {"name": "One-to-one", "counts": {"voices": 1, "speaker": 1, "thumbnails": 0, "screen": 0}},
      {"name": "Team", "counts": {"voices": 3, "speaker": 1, "thumbnails": 6, "screen": 0}},
      {"name": "Lecture", "counts": {"voices": 1, "speaker": 1, "thumbnails": 0, "screen": 1}},
      {"name": "All hands", "counts": {"voices": 3, "speaker": 1, "thumbnails": 12, "screen": 1}}
    ],
    "caution": {"margin_percent": 15, "wait_seconds": 4},
    "conditions": {"peak_kbps": 5000, "seed": 1}
  },
  "thresholds": [
    {
      "meeting": "One-to-one",
      "rungs": [
        {"rung": 0, "down_below_kbps": 1636, "up_at_kbps": 1882, "receives": {"voices": {"count": 1, "detail": "rich", "rate": "20 ms"}, "speaker": {"count": 1, "detail": "720p", "rate": "30 fps"}, "thumbnails": {"count": 0, "detail": "270p", "rate": "30 fps"}, "screen": {"count": 0, "detail": "1080p", "rate": "15 fps"}}},
        {"rung": 4, "down_below_kbps": 736, "up_at_kbps": 847, "receives": {"voices": {"count": 1, "detail": "rich", "rate": "20 ms"}, "speaker": {"count": 1, "detail": "360p", "rate": "30 fps"}, "thumbnails": {"count": 0, "detail": "270p", "rate": "30 fps"}, "screen": {"count": 0, "detail": "1080p", "rate": "15 fps"}}},
        {"rung": 8, "down_below_kbps": 506, "up_at_kbps": 582, "receives": {"voices": {"count": 1, "detail": "rich", "rate": "20 ms"}, "speaker": {"count": 1, "detail": "360p", "rate": "15 fps"}, "thumbnails": {"count": 0, "detail": "270p", "rate": "30 fps"}, "screen": {"count": 0, "detail": "1080p", "rate": "15 fps"}}},
        {"rung": 11, "down_below_kbps": 236, "up_at_kbps": 272, "receives": {"voices": {"count": 1, "detail": "rich", "rate": "20 ms"}, "speaker": {"count": 1, "detail": "180p", "rate": "15 fps"}, "thumbnails": {"count": 0, "detail": "270p", "rate": "30 fps"}, "screen": {"count": 0, "detail": "1080p", "rate": "15 fps"}}},
        {"rung": 13, "down_below_kbps": 56, "up_at_kbps": 65, "receives": {"voices": {"count": 1, "detail": "rich", "rate": "20 ms"}, "speaker": {"count": 0, "detail": "180p", "rate": "15 fps"}, "thumbnails": {"count": 0, "detail": "270p", "rate": "30 fps"}, "screen": {"count": 0, "detail": "1080p", "rate": "15 fps"}}},
        {"rung": 15, "down_below_kbps": 42, "up_at_kbps": 49, "receives": {"voices": {"count": 1, "detail": "rich", "rate": "60 ms"}, "speaker": {"count": 0, "detail": "180p", "rate": "15 fps"}, "thumbnails": {"count": 0, "detail": "270p", "rate": "30 fps"}, "screen": {"count": 0, "detail": "1080p", "rate": "15 fps"}}},
        {"rung": 16, "down_below_kbps": 16, "up_at_kbps": 16, "receives": {"voices": {"count": 1, "detail": "muffled", "rate": "60 ms"}, "speaker": {"count": 0, "detail": "180p", "rate": "15 fps"}, "thumbnails": {"count": 0, "detail": "270p", "rate": "30 fps"}, "screen": {"count": 0, "detail": "1080p", "rate": "15 fps"}}}
      ]
    },
    {
      "meeting": "Team",
      "rungs": [
        {"rung": 0, "down_below_kbps": 3644, "up_at_kbps": 4191, "receives": {"voices": {"count": 3, "detail": "rich", "rate": "20 ms"}, "speaker": {"count": 1, "detail": "720p", "rate": "30 fps"}, "thumbnails": {"count": 6, "detail": "270p", "rate": "30 fps"}, "screen": {"count": 0, "detail": "1080p", "rate": "15 fps"}}},
        {"rung": 1, "down_below_kbps": 2744, "up_at_kbps": 3156, "receives": {"voices": {"count": 3, "detail": "rich", "rate": "20 ms"}, "speaker": {"count": 1, "detail": "720p", "rate": "30 fps"}, "thumbnails": {"count": 6, "detail": "180p", "rate": "30 fps"}, "screen": {"count": 0, "detail": "1080p", "rate": "15 fps"}}},
        {"rung": 2, "down_below_kbps": 2162, "up_at_kbps": 2487, "receives": {"voices": {"count": 3, "detail": "rich", "rate": "20 ms"}, "speaker": {"count": 1, "detail": "720p", "rate": "30 fps"}, "thumbnails": {"count": 6, "detail": "180p", "rate": "7 fps"}, "screen": {"count": 0, "detail": "1080p", "rate": "15 fps"}}},
        {"rung": 4, "down_below_kbps": 1262, "up_at_kbps": 1452, "receives": {"voices": {"count": 3, "detail": "rich", "rate": "20 ms"}, "speaker": {"count": 1, "detail": "360p", "rate": "30 fps"}, "thumbnails": {"count": 6, "detail": "180p", "rate": "7 fps"}, "screen": {"count": 0, "detail": "1080p", "rate": "15 fps"}}},
        {"rung": 6, "down_below_kbps": 1022, "up_at_kbps": 1176, "receives": {"voices": {"count": 3, "detail": "rich", "rate": "20 ms"}, "speaker": {"count": 1, "detail": "360p", "rate": "30 fps"}, "thumbnails": {"count": 6, "detail": "90p", "rate": "7 fps"}, "screen": {"count": 0, "detail": "1080p", "rate": "15 fps"}}},
        {"rung": 7, "down_below_kbps": 964, "up_at_kbps": 1109, "receives": {"voices": {"count": 3, "detail": "rich", "rate": "20 ms"}, "speaker": {"count": 1, "detail": "360p", "rate": "30 fps"}, "thumbnails": {"count": 4, "detail": "90p", "rate": "7 fps"}, "screen": {"count": 0, "detail": "1080p", "rate": "15 fps"}}},
        {"rung": 8, "down_below_kbps": 734, "up_at_kbps": 845, "receives": {"voices": {"count": 3, "detail": "rich", "rate": "20 ms"}, "speaker": {"count": 1, "detail": "360p", "rate": "15 fps"}, "thumbnails": {"count": 4, "detail": "90p", "rate": "7 fps"}, "screen": {"count": 0, "detail": "1080p", "rate": "15 fps"}}},
        {"rung": 10, "down_below_kbps": 618, "up_at_kbps": 711, "receives": {"voices": {"count": 3, "detail": "rich", "rate": "20 ms"}, "speaker": {"count": 1, "detail": "360p", "rate": "15 fps"}, "thumbnails": {"count": 0, "detail": "90p", "rate": "7 fps"}, "screen": {"count": 0, "detail": "1080p", "rate": "15 fps"}}},
        {"rung": 11, "down_below_kbps": 348, "up_at_kbps": 401, "receives": {"voices": {"count": 3, "detail": "rich", "rate": "20 ms"}, "speaker": {"count": 1, "detail": "180p", "rate": "15 fps"}, "thumbnails": {"count": 0, "detail": "90p", "rate": "7 fps"}, "screen": {"count": 0, "detail": "1080p", "rate": "15 fps"}}},
        {"rung": 13, "down_below_kbps": 168, "up_at_kbps": 194, "receives": {"voices": {"count": 3, "detail": "rich", "rate": "20 ms"}, "speaker": {"count": 0, "detail": "180p", "rate": "15 fps"}, "thumbnails": {"count": 0, "detail": "90p", "rate": "7 fps"}, "screen": {"count": 0, "detail": "1080p", "rate": "15 fps"}}},
        {"rung": 15, "down_below_kbps": 126, "up_at_kbps": 145, "receives": {"voices": {"count": 3, "detail": "rich", "rate": "60 ms"}, "speaker": {"count": 0, "detail": "180p", "rate": "15 fps"}, "thumbnails": {"count": 0, "detail": "90p", "rate": "7 fps"}, "screen": {"count": 0, "detail": "1080p", "rate": "15 fps"}}},
        {"rung": 16, "down_below_kbps": 48, "up_at_kbps": 48, "receives": {"voices": {"count": 3, "detail": "muffled", "rate": "60 ms"}, "speaker": {"count": 0, "detail": "180p", "rate": "15 fps"}, "thumbnails": {"count": 0, "detail": "90p", "rate": "7 fps"}, "screen": {"count": 0, "detail": "1080p", "rate": "15 fps"}}}
      ]
    },
    {
      "meeting": "Lecture",
      "rungs": [
        {"rung": 0, "down_below_kbps": 3496, "up_at_kbps": 4021, "receives": {"voices": {"count": 1, "detail": "rich", "rate": "20 ms"}, "speaker": {"count": 1, "detail": "720p", "rate": "30 fps"}, "thumbnails": {"count": 0, "detail": "270p", "rate": "30 fps"}, "screen": {"count": 1, "detail": "1080p", "rate": "15 fps"}}},
        {"rung": 3, "down_below_kbps": 2566, "up_at_kbps": 2951, "receives": {"voices": {"count": 1, "detail": "rich", "rate": "20 ms"}, "speaker": {"count": 1, "detail": "720p", "rate": "30 fps"}, "thumbnails": {"count": 0, "detail": "270p", "rate": "30 fps"}, "screen": {"count": 1, "detail": "1080p", "rate": "5 fps"}}},
        {"rung": 4, "down_below_kbps": 1666, "up_at_kbps": 1916, "receives": {"voices": {"count": 1, "detail": "rich", "rate": "20 ms"}, "speaker": {"count": 1, "detail": "360p", "rate": "30 fps"}, "thumbnails": {"count": 0, "detail": "270p", "rate": "30 fps"}, "screen": {"count": 1, "detail": "1080p", "rate": "5 fps"}}},
        {"rung": 8, "down_below_kbps": 1436, "up_at_kbps": 1652, "receives": {"voices": {"count": 1, "detail": "rich", "rate": "20 ms"}, "speaker": {"count": 1, "detail": "360p", "rate": "15 fps"}, "thumbnails": {"count": 0, "detail": "270p", "rate": "30 fps"}, "screen": {"count": 1, "detail": "1080p", "rate": "5 fps"}}},
        {"rung": 9, "down_below_kbps": 1036, "up_at_kbps": 1192, "receives": {"voices": {"count": 1, "detail": "rich", "rate": "20 ms"}, "speaker": {"count": 1, "detail": "360p", "rate": "15 fps"}, "thumbnails": {"count": 0, "detail": "270p", "rate": "30 fps"}, "screen": {"count": 1, "detail": "720p", "rate": "5 fps"}}},
        {"rung": 11, "down_below_kbps": 766, "up_at_kbps": 881, "receives": {"voices": {"count": 1, "detail": "rich", "rate": "20 ms"}, "speaker": {"count": 1, "detail": "180p", "rate": "15 fps"}, "thumbnails": {"count": 0, "detail": "270p", "rate": "30 fps"}, "screen": {"count": 1, "detail": "720p", "rate": "5 fps"}}},
        {"rung": 12, "down_below_kbps": 406, "up_at_kbps": 467, "receives": {"voices": {"count": 1, "detail": "rich", "rate": "20 ms"}, "speaker": {"count": 1, "detail": "180p", "rate": "15 fps"}, "thumbnails": {"count": 0, "detail": "270p", "rate": "30 fps"}, "screen": {"count": 1, "detail": "720p", "rate": "1 fps"}}},
        {"rung": 13, "down_below_kbps": 226, "up_at_kbps": 260, "receives": {"voices": {"count": 1, "detail": "rich", "rate": "20 ms"}, "speaker": {"count": 0, "detail": "180p", "rate": "15 fps"}, "thumbnails": {"count": 0, "detail": "270p", "rate": "30 fps"}, "screen": {"count": 1, "detail": "720p", "rate": "1 fps"}}},
        {"rung": 14, "down_below_kbps": 56, "up_at_kbps": 65, "receives": {"voices": {"count": 1, "detail": "rich", "rate": "20 ms"}, "speaker": {"count": 0, "detail": "180p", "rate": "15 fps"}, "thumbnails": {"count": 0, "detail": "270p", "rate": "30 fps"}, "screen": {"count": 0, "detail": "720p", "rate": "1 fps"}}},
        {"rung": 15, "down_below_kbps": 42, "up_at_kbps": 49, "receives": {"voices": {"count": 1, "detail": "rich", "rate": "60 ms"}, "speaker": {"count": 0, "detail": "180p", "rate": "15 fps"}, "thumbnails": {"count": 0, "detail": "270p", "rate": "30 fps"}, "screen": {"count": 0, "detail": "720p", "rate": "1 fps"}}},
        {"rung": 16, "down_below_kbps": 16, "up_at_kbps": 16, "receives": {"voices": {"count": 1, "detail": "muffled", "rate": "60 ms"}, "speaker": {"count": 0, "detail": "180p", "rate": "15 fps"}, "thumbnails": {"count": 0, "detail": "270p", "rate": "30 fps"}, "screen": {"count": 0, "detail": "720p", "rate": "1 fps"}}}
      ]
    },
    {
      "meeting": "All hands",
      "rungs": [
        {"rung": 0, "down_below_kbps": 7400, "up_at_kbps": 8510, "receives": {"voices": {"count": 3, "detail": "rich", "rate": "20 ms"}, "speaker": {"count": 1, "detail": "720p", "rate": "30 fps"}, "thumbnails": {"count": 12, "detail": "270p", "rate": "30 fps"}, "screen": {"count": 1, "detail": "1080p", "rate": "15 fps"}}},
        {"rung": 1, "down_below_kbps": 5600, "up_at_kbps": 6440, "receives": {"voices": {"count": 3, "detail": "rich", "rate": "20 ms"}, "speaker": {"count": 1, "detail": "720p", "rate": "30 fps"}, "thumbnails": {"count": 12, "detail": "180p", "rate": "30 fps"}, "screen": {"count": 1, "detail": "1080p", "rate": "15 fps"}}},
        {"rung": 2, "down_below_kbps": 4436, "up_at_kbps": 5102, "receives": {"voices": {"count": 3, "detail": "rich", "rate": "20 ms"}, "speaker": {"count": 1, "detail": "720p", "rate": "30 fps"}, "thumbnails": {"count": 12, "detail": "180p", "rate": "7 fps"}, "screen": {"count": 1, "detail": "1080p", "rate": "15 fps"}}},
        {"rung": 3, "down_below_kbps": 3506, "up_at_kbps": 4032, "receives": {"voices": {"count": 3, "detail": "rich", "rate": "20 ms"}, "speaker": {"count": 1, "detail": "720p", "rate": "30 fps"}, "thumbnails": {"count": 12, "detail": "180p", "rate": "7 fps"}, "screen": {"count": 1, "detail": "1080p", "rate": "5 fps"}}},
        {"rung": 4, "down_below_kbps": 2606, "up_at_kbps": 2997, "receives": {"voices": {"count": 3, "detail": "rich", "rate": "20 ms"}, "speaker": {"count": 1, "detail": "360p", "rate": "30 fps"}, "thumbnails": {"count": 12, "detail": "180p", "rate": "7 fps"}, "screen": {"count": 1, "detail": "1080p", "rate": "5 fps"}}},
        {"rung": 6, "down_below_kbps": 2126, "up_at_kbps": 2445, "receives": {"voices": {"count": 3, "detail": "rich", "rate": "20 ms"}, "speaker": {"count": 1, "detail": "360p", "rate": "30 fps"}, "thumbnails": {"count": 12, "detail": "90p", "rate": "7 fps"}, "screen": {"count": 1, "detail": "1080p", "rate": "5 fps"}}},
        {"rung": 7, "down_below_kbps": 1894, "up_at_kbps": 2179, "receives": {"voices": {"count": 3, "detail": "rich", "rate": "20 ms"}, "speaker": {"count": 1, "detail": "360p", "rate": "30 fps"}, "thumbnails": {"count": 4, "detail": "90p", "rate": "7 fps"}, "screen": {"count": 1, "detail": "1080p", "rate": "5 fps"}}},
        {"rung": 8, "down_below_kbps": 1664, "up_at_kbps": 1914, "receives": {"voices": {"count": 3, "detail": "rich", "rate": "20 ms"}, "speaker": {"count": 1, "detail": "360p", "rate": "15 fps"}, "thumbnails": {"count": 4, "detail": "90p", "rate": "7 fps"}, "screen": {"count": 1, "detail": "1080p", "rate": "5 fps"}}},
        {"rung": 9, "down_below_kbps": 1264, "up_at_kbps": 1454, "receives": {"voices": {"count": 3, "detail": "rich", "rate": "20 ms"}, "speaker": {"count": 1, "detail": "360p", "rate": "15 fps"}, "thumbnails": {"count": 4, "detail": "90p", "rate": "7 fps"}, "screen": {"count": 1, "detail": "720p", "rate": "5 fps"}}},
        {"rung": 10, "down_below_kbps": 1148, "up_at_kbps": 1321, "receives": {"voices": {"count": 3, "detail": "rich", "rate": "20 ms"}, "speaker": {"count": 1, "detail": "360p", "rate": "15 fps"}, "thumbnails": {"count": 0, "detail": "90p", "rate": "7 fps"}, "screen": {"count": 1, "detail": "720p", "rate": "5 fps"}}},
        {"rung": 11, "down_below_kbps": 878, "up_at_kbps": 1010, "receives": {"voices": {"count": 3, "detail": "rich", "rate": "20 ms"}, "speaker": {"count": 1, "detail": "180p", "rate": "15 fps"}, "thumbnails": {"count": 0, "detail": "90p", "rate": "7 fps"}, "screen": {"count": 1, "detail": "720p", "rate": "5 fps"}}},
        {"rung": 12, "down_below_kbps": 518, "up_at_kbps": 596, "receives": {"voices": {"count": 3, "detail": "rich", "rate": "20 ms"}, "speaker": {"count": 1, "detail": "180p", "rate": "15 fps"}, "thumbnails": {"count": 0, "detail": "90p", "rate": "7 fps"}, "screen": {"count": 1, "detail": "720p", "rate": "1 fps"}}},
        {"rung": 13, "down_below_kbps": 338, "up_at_kbps": 389, "receives": {"voices": {"count": 3, "detail": "rich", "rate": "20 ms"}, "speaker": {"count": 0, "detail": "180p", "rate": "15 fps"}, "thumbnails": {"count": 0, "detail": "90p", "rate": "7 fps"}, "screen": {"count": 1, "detail": "720p", "rate": "1 fps"}}},
        {"rung": 14, "down_below_kbps": 168, "up_at_kbps": 194, "receives": {"voices": {"count": 3, "detail": "rich", "rate": "20 ms"}, "speaker": {"count": 0, "detail": "180p", "rate": "15 fps"}, "thumbnails": {"count": 0, "detail": "90p", "rate": "7 fps"}, "screen": {"count": 0, "detail": "720p", "rate": "1 fps"}}},
        {"rung": 15, "down_below_kbps": 126, "up_at_kbps": 145, "receives": {"voices": {"count": 3, "detail": "rich", "rate": "60 ms"}, "speaker": {"count": 0, "detail": "180p", "rate": "15 fps"}, "thumbnails": {"count": 0, "detail": "90p", "rate": "7 fps"}, "screen": {"count": 0, "detail": "720p", "rate": "1 fps"}}},
        {"rung": 16, "down_below_kbps": 48, "up_at_kbps": 48, "receives": {"voices": {"count": 3, "detail": "muffled", "rate": "60 ms"}, "speaker": {"count": 0, "detail": "180p", "rate": "15 fps"}, "thumbnails": {"count": 0, "detail": "90p", "rate": "7 fps"}, "screen": {"count": 0, "detail": "720p", "rate": "1 fps"}}}
      ]
    }
  ]
}
