# Scheduled Job Witness

A server that watches scheduled jobs. So far it only takes registrations, over TCP:

    REGISTER job grace usual zone schedule
