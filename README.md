# reread

Recovers the sound on a disc through a simulated drive.

    stet build -o reread
    ./reread disc.raw recovered
