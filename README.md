# Shared Support Hours

An HTTP service, on Postgres, that divides support workers' shifts among the people who share them, and claims each portion against that person's service agreement.
