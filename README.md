# Certifying the Salmon Count

An HTTP service that takes fish ladder counts through rereading and certification.
