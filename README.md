# Hose From Fire to Fire

An HTTP service on Postgres that follows pumps and hose passed directly between wildfires, and shares
cleaning, repair and loss costs among the fires that used them.
