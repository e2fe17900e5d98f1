# mirrorring

A simulated register-insertion ring that copies each computer's memory writes to all the others.
