# Service bus with groups

A subject bus that copies each message to every ordinary listener and one member of each worker group, and gathers replies to broadcast questions.

    stet build
    tmp/main --listen 127.0.0.1:4300
