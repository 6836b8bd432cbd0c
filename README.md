# The Cranked Landscape

A tile game on a moving scroll, for two to five players, served over TCP.

    stet build
    tmp/main --listen 127.0.0.1:7070
