# Travel Time Tables

A road routing server that honors one-way streets, turn bans and closures.

    stet build
    tmp/main --listen 127.0.0.1:7400
