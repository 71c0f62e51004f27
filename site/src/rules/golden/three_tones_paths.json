{"viewBox":"0 0 960 960","duration":2.6,"steps":[{"from":"A","to":"B","start":0.6,"end":2,"easing":"cubic-bezier(0.3333, 0, 0.6667, 1)","outlines":[{"points":4,"from":{"d":"M100 100L300 100L300 300L100 300Z","fill":"#f9cab4"},"to":{"d":"M200 200L200 200L200 200L200 200Z","fill":"#f3b7ca"}},{"points":7,"from":{"d":"M600 200L600 600L200 600L200 200L300 191L400 188L500 191Z","fill":"#f06a2a"},"to":{"d":"M400 200L700 700L100 700L286 390L316 340L364 260L373 245Z","fill":"#de3468"}},{"points":4,"from":{"d":"M300 300L400 300L400 400L300 400Z","fill":"#ffffff"},"to":{"d":"M350 500L450 500L450 600L350 600Z","fill":"#ffffff"}}]}]}
