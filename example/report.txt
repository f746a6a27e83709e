As of 2026-03-10

Hidden files:
  9f2a: returns on 2026-03-18
    notice N1 from Moth Games: countered, to end on 2026-03-18
    in hd-art as title.png
    in essentials as splash.png
  41c7: returns on 2026-03-18
    notice N1 from Moth Games: countered, to end on 2026-03-18
    in hd-art as map.png
  d03e: no return date
    notice N2 from Reed Music: in court
    in soundtrack as theme.ogg

Hidden packs:
  hd-art: returns on 2026-03-18 (holds 9f2a, 41c7)
  soundtrack: no return date (holds d03e)
  essentials: returns on 2026-03-18 (holds 9f2a)

Packs that may be shown:
  fixes

Uploaders:
  ann: warned, 1 strike (N1)
  bob: suspended, 2 strikes (N1, N2)
  cat: clear

Replies with no effect:
  2026-03-06 counter notice on N2 for d03e: the claim was in court
