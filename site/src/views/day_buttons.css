.day-buttons { display: flex; gap: 0.25rem; margin-left: auto; }
