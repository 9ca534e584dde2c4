Ann watches Bob and Cat with 1 Mbit/s, and Cat has Bob in a thumbnail.
  0.04s resume Bob's 180p
  0.04s resume Bob's 360p
  0.04s pause Bob's 720p
  0.04s ask Bob for a keyframe: 180p 360p
  0.04s pause Cat's 180p
  0.04s resume Cat's 360p
  0.04s pause Cat's 720p
  0.04s ask Cat for a keyframe: 360p
  0.16s switch Cat to Bob's 180p
  0.16s switch Ann to Bob's 360p
  0.16s switch Ann to Cat's 360p
Cat speaks, and Ann's bandwidth falls to 700 kbit/s.
  1.04s ask Bob for a keyframe: 180p
  1.16s switch Ann to Bob's 180p
  1.20s pause Bob's 360p
Ann pins Bob, and her bandwidth rises to 1.6 Mbit/s.
  2.00s stop forwarding Cat to Ann
  2.04s resume Bob's 720p
  2.04s ask Bob for a keyframe: 720p
  2.04s pause Cat's 360p
  2.16s switch Ann to Bob's 720p
Bob leaves.
  3.00s stop forwarding Bob to Ann
  3.00s stop forwarding Bob to Cat
  3.04s resume Cat's 720p
  3.04s ask Cat for a keyframe: 720p
  3.16s switch Ann to Cat's 720p
