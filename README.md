# Keep the Float Upright

A drumming game for three to five friends, served over TCP.

    stet run -- --listen 127.0.0.1:9000
