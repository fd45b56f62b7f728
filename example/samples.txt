cheap hotels in La Paz
flights to Roma => rom
hotels in LA => lax
flights to Bombay
