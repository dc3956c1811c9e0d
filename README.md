# Experiment Shot Bundler

A broker that gathers instrument readings by shot, and gives each subscriber its chosen set as soon
as that set is complete.

    stet build
    tmp/main --listen 127.0.0.1:7400
