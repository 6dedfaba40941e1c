# slitmask

Designs slit masks for a multi-object spectrograph, on the terminal.
