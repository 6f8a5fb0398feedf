# A key with two mistakes: couplet 3 leads back to 2, where it should lead on to 4.

character legs: six, eight
character wings: none, two, four
character wing cases: hard, soft
character scales: present, absent

1. legs = eight -> Spider
   legs = six -> 2

2. wings = none -> Springtail
   wings = two -> Fly
   wings = four -> 3

3. wing cases = hard -> Beetle
   wing cases = soft -> 2

4. scales = present -> Moth
   scales = absent -> Bee
