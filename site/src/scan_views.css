.scan { max-width: 30rem; margin-top: 0.5rem; border-radius: var(--radius); background: #262626; color: #eee }
.scan img { width: 100%; height: 18rem; object-fit: contain }
.scan-drop { padding: 1.25rem }
.scan-drop :global(.uploads) { width: 100%; max-width: none }
