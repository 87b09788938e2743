test canonical_recording {
  "GBAAA2600001"      => "GBAAA2600001"
  " gb-a1a-26-00001 " => "GBA1A2600001"
  "track-7a "         => "track-7a"
  "gb-aaa-26-0001"    => "gb-aaa-26-0001"
  "é-aaa-26-00001"    => "é-aaa-26-00001"
}
